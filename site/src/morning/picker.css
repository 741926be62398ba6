.picker { overflow-y: auto; }
header { display: flex; align-items: start; justify-content: space-between; gap: 1rem; }
.actions { display: grid; flex: none; gap: 0.25rem; }
input { flex: none; width: 100%; }

.offer-grid {
  display: grid;
  grid-template-columns: 1.375rem minmax(0, 1fr) 4rem 2.875rem 4.5rem;
  align-items: center;
  gap: 0.375rem;
  width: 100%;
}
.offer-grid > :nth-child(n + 4) { text-align: end; font-variant-numeric: tabular-nums; }
.headings { margin-bottom: -0.5rem; padding-inline: 0.5rem; white-space: nowrap; }

.offers { flex: 1 1 auto; min-height: 5.5rem; overflow-y: auto; }
.offers :global([role="listbox"]) { max-height: none; margin: 0; padding: 0; }
.offers :global([role="option"]) { padding: 0.25rem 0.5rem; background: none; text-align: start; }
.offers :global([aria-selected="true"]) { background: var(--highlight); }

kbd { border: 1px solid var(--input); color: var(--foreground); }
.offer { line-height: 1.25; }
.source { display: block; color: var(--muted-foreground); font-size: 0.75rem; }
.source-freed { color: var(--trip); }
.subject { display: flex; align-items: center; gap: 0.125rem; color: var(--muted-foreground); }
.matched, .assigned .name, .assigned .source { color: var(--covered); font-weight: 600; }
.matched :global(svg) { color: inherit; }
