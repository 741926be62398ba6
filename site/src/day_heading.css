.day-picker { display: flex; align-items: center; }
h1 .badge { font-family: var(--font-sans); letter-spacing: 0; vertical-align: middle; }
