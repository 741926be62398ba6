.app { --bar-height: 3rem; outline: none; }

.bar {
  display: flex;
  flex-wrap: wrap;
  align-items: center;
  column-gap: 1.5rem;
  min-height: var(--bar-height);
  padding-inline: 1.25rem;
  background: var(--chalkboard);
  color: var(--chalk);
}

.masthead { display: flex; flex: 1 1 0; align-items: center; gap: 0.625rem; min-width: 13rem; white-space: nowrap; }
.masthead :global(svg) { flex: none; width: 1.375rem; height: 1.375rem; color: var(--pencil); }
.masthead b { font: 600 1.125rem var(--font-heading); }
.masthead span { overflow: hidden; font-size: 0.8125rem; text-overflow: ellipsis; opacity: 0.8; }

.tools { display: flex; }
.tools button { color: inherit; }
.tools button:hover { background: #fff2; }
.bar :global(:focus-visible) { outline-color: var(--pencil); }
