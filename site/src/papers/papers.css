.slips {
  display: grid;
  grid-template-columns: repeat(auto-fill, minmax(17rem, 1fr));
  gap: 0.75rem;
}
.empty { grid-column: 1 / -1; }

@media screen {
  .tray {
    display: flex;
    flex-wrap: wrap;
    align-items: start;
    justify-content: center;
    gap: 1.25rem;
  }
  .pinboard { flex: 1 1 42rem; min-width: 0; max-width: 56rem; }
  .slips { flex: 1 1 35rem; }
}

@media print {
  /* A short slip isn't stretched on to the next page by a long one beside it. */
  .slips { grid-template-columns: 1fr 1fr; align-items: start; }
  .pinboard + .slips { break-before: page; }
}
