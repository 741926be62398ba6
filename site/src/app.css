.app { --bar-height: 3rem; outline: none; }

.bar {
  display: flex;
  flex-wrap: wrap;
  align-items: center;
  column-gap: 1.5rem;
  min-height: var(--bar-height);
  padding-inline: 1.25rem;
  background: var(--chalkboard);
  color: var(--chalk);
}

.masthead {
  display: flex;
  flex: 1 1 0;
  flex-wrap: wrap;
  align-items: center;
  gap: 0.125rem 0.625rem;
  min-width: 13rem;
  padding-block: 0.25rem;
}
.masthead > :global(svg) { flex: none; width: 1.375rem; height: 1.375rem; color: var(--pencil); }
.masthead b { font: 600 1.125rem var(--font-heading); }
.masthead span { font-size: 0.8125rem; opacity: 0.8; overflow-wrap: anywhere; }
.sample {
  min-height: 1.5rem;
  border-radius: 1rem;
  background: var(--pencil);
  color: var(--chalkboard);
}

.tools { display: flex; }
.tools button { color: inherit; }
.tools button:hover { background: #fff2; }
.bar :global(:focus-visible) { outline-color: var(--pencil); }

.bar :global([role="tablist"]) { gap: 0.25rem; margin: 0; padding: 0; border: 0; box-shadow: none; }
.bar :global([role="tab"]) {
  min-height: 2rem;
  margin: 0;
  padding: 0.25rem 0.75rem;
  border: 0;
  border-radius: 1rem;
  box-shadow: none;
  color: inherit;
}
.bar :global([role="tab"]:hover) { background: #fff2; }
.bar :global([role="tab"][aria-selected="true"]) {
  background: var(--chalk);
  color: var(--chalkboard);
}
main > :global([role="tabpanel"]) { margin: 0; padding: 0; outline: none; }

@media (max-width: 75rem) {
  .bar { column-gap: 1rem; }
  .bar :global([role="tablist"]) { gap: 0; }
  .bar :global([role="tab"]) { padding-inline: 0.5rem; font-size: 0.8125rem; }
}
@media (max-width: 56rem) {
  .bar { padding: 0.25rem 0.625rem 0.5rem; }
  .bar :global([role="tablist"]) { order: 1; flex-wrap: wrap; width: 100%; }
}

.storage-warning { margin: 1rem 1.25rem 0; }
