.notice {
  display: grid;
  grid-template-columns: minmax(0, 1fr);
  gap: 1rem;
  padding: clamp(1rem, 3vw, 2rem);
}
header { padding-bottom: 0.75rem; border-bottom: 3px double var(--foreground); }
h2 { font-size: 1.625rem; }
dl {
  display: grid;
  grid-template-columns: max-content 1fr;
  align-items: baseline;
  gap: 0.25rem 1rem;
  margin: 0;
}
dt, dd { margin: 0; }
dt { color: inherit; font-weight: 600; }

/* The table always fits the sheet, so nothing on it is clipped or has to be scrolled to. */
.notice :global(:has(> table)) { margin-inline: 0; padding-inline: 0; }
.notice :global(table) { width: 100%; }
.notice :global(:is(table, td, th)) { min-width: 0 !important; }

/* A grid gives short columns all that they need, and shares what's left among the long ones. A
   table's own layout would squeeze them all, and so split words that had room. */
@media screen {
  .notice :global(table) { display: grid; grid-template-columns: repeat(5, auto); }
  .notice :global(:is(thead, tbody, tr)) {
    display: grid;
    grid-column: 1 / -1;
    grid-template-columns: subgrid;
    height: auto;
  }
  .notice :global(:is(td, th)) { width: auto; height: auto; padding: 0.5rem 0.5rem 0.5rem 0; }
  .notice :global(td[colspan]) { grid-column: 1 / -1; }
}

/* A phone has no room for five columns, so each lesson reads as it does on a slip. */
@media screen and (max-width: 42rem) {
  .notice :global(thead) { display: none; }
  .notice :global(tbody tr) {
    display: flex;
    flex-wrap: wrap;
    column-gap: 0.25rem;
    padding-block: 0.5rem;
    border-top: 1px solid var(--border);
  }
  .notice :global(tbody td) { padding: 0; border: 0; background: none; }
  .notice :global(td:is(:first-child, :last-child)) { flex-basis: 100%; }
  .notice :global(td:first-child) { color: var(--muted-foreground); }
  .notice :global(td:nth-child(3)::before) { content: "in "; }
  .notice :global(td:nth-child(4)::before) { content: "for "; }
}

@media print {
  .notice { padding: 0; }
  .notice :global(td) { width: 20%; }
}
