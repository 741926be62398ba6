.screen { max-width: 40rem; padding-top: 10vh; }
h1 { font-size: 1.375rem; }
