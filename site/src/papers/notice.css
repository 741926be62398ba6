.notice {
  display: grid;
  grid-template-columns: minmax(0, 1fr);
  gap: 1rem;
  padding: clamp(1rem, 3vw, 2rem);
}
header { padding-bottom: 0.75rem; border-bottom: 3px double var(--foreground); }
h2 { font-size: 1.625rem; }
dl {
  display: grid;
  grid-template-columns: max-content 1fr;
  align-items: baseline;
  gap: 0.25rem 1rem;
  margin: 0;
}
dt, dd { margin: 0; }
dt { color: inherit; font-weight: 600; }

@media screen and (max-width: 40rem) {
  .notice :global(:is(td, th)) { padding-inline: 0 0.375rem; font-size: 0.75rem; }
}

@media print {
  .notice { padding: 0; }
}
