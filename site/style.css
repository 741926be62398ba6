@import "stet/look";

@palette { color: #1f6650; gray: warm }

:root {
  --font-heading: "Iowan Old Style", Charter, Georgia, "Liberation Serif", serif;
  --background: var(--card);
  --desk: light-dark(#f4f0e6, #0e0c0a);
  --chalkboard: #17392e;
  --chalk: #f6f1e1;
  --pencil: #f2c14e;
  --open: light-dark(#a8341c, #ff9f88);
  --open-wash: light-dark(#fdebe4, #3a211b);
  --covered: light-dark(#1b6648, #86d8b0);
  --covered-wash: light-dark(#e2f2e8, #193127);
  --trip: light-dark(#23578f, #9cc6f5);
  --trip-wash: light-dark(#e5eefa, #1b2a3c);
  --highlight: light-dark(#fdf3cf, #37321b);
}

html, body { background: var(--desk); }
@media screen { body { min-height: 100dvh; } }
h1, h2, h3, p { margin: 0; }
h2 { font-family: var(--font-heading); font-size: 1.25rem; }

.screen {
  max-width: 96rem;
  margin-inline: auto;
  padding: 1rem 1.25rem;
  display: grid;
  gap: 1rem;
  grid-template-columns: minmax(0, 1fr);
}
.screen-head {
  display: flex;
  flex-wrap: wrap;
  align-items: center;
  justify-content: space-between;
  gap: 0.5rem 1.5rem;
}
.screen-head h1 { font-size: 1.75rem; line-height: 1.15; }
.screen > .screen-head .row > button:not(.primary, .ghost, :hover) { background: var(--card); }
.screen-head p { color: var(--muted-foreground); }

.panels {
  display: grid;
  grid-template-columns: repeat(auto-fit, minmax(min(32rem, 100%), 1fr));
  align-items: start;
  gap: 0.75rem;
}
.panel {
  display: flex;
  flex-direction: column;
  gap: 0.625rem;
  min-width: 0;
  padding: 0.875rem;
  border: 1px solid var(--border);
  border-radius: 0.75rem;
  background: var(--card);
}

.paper {
  background: var(--card);
  box-shadow: 0 1px 2px #0002, 0 6px 16px -8px #0003;
  overflow-wrap: anywhere;
}

.eyebrow {
  color: var(--muted-foreground);
  font: 600 0.6875rem/1.5 var(--font-sans);
  letter-spacing: 0.06em;
  text-transform: uppercase;
}

/* A message about a long spell names many days. It takes the toast's width, and scrolls. */
.toast:has(button ~ button) { flex-wrap: wrap; justify-content: end; }
.toast:has(button ~ button) > :first-child { flex-basis: 100%; max-height: 35dvh; overflow-y: auto; }

@media (max-width: 40rem) {
  .screen { padding-inline: 0.625rem; }
  .screen-head h1 { font-size: 1.375rem; }
}

@media print {
  :root { color-scheme: light; }
  html, body, .paper { background: none; box-shadow: none; }
  .screen { display: block; padding: 0; }
  .no-print { display: none !important; }
}
