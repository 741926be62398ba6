.staffing { display: grid; align-items: start; gap: 0.75rem; }
.staffing :global([role="tablist"]) {
  max-height: 11rem;
  gap: 0;
  border: 0;
  box-shadow: none;
  overflow-y: auto;
}
.staffing :global([role="tab"]) {
  flex: none;
  justify-content: space-between;
  min-height: 2rem;
  padding: 0.25rem 0.625rem;
  border: 0;
  border-radius: 0.375rem;
  box-shadow: none;
}
.staffing :global([role="tab"][aria-selected="true"]) { background: var(--highlight); }
.staffing :global([role="tabpanel"]) { margin: 0; }

@media screen and (min-width: 56rem) {
  .staffing { grid-template-columns: 15rem minmax(0, 1fr); }
  .staffing :global([role="tablist"]) { max-height: calc(100dvh - 11.5rem); }
}
