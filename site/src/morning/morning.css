.desk { display: grid; gap: 0.75rem; }
.hints {
  display: none;
  justify-content: center;
  gap: 1.25rem;
  color: var(--muted-foreground);
  font-size: 0.75rem;
}
kbd { background: var(--card); color: var(--foreground); }

@media (48rem <= width <= 68rem) {
  .desk { grid-template-columns: 1fr 1fr; align-items: start; }
  .desk :global(.register) { grid-column: 1 / -1; }
}

/* On an office monitor the whole morning fits in the window, and each column scrolls by itself. */
@media (width > 68rem) {
  .morning {
    height: calc(100dvh - var(--bar-height));
    min-height: 34rem;
    grid-template-rows: auto minmax(0, 1fr) auto;
    gap: 0.75rem;
    padding-bottom: 0.625rem;
  }
  .hints { display: flex; }
  .desk { grid-template: minmax(0, 1fr) / 21.5rem minmax(0, 1fr) minmax(25rem, 0.9fr); }
}
