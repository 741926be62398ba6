.setup, .side {
  display: grid;
  grid-template-columns: minmax(0, 1fr);
  align-items: start;
  gap: 0.75rem;
}
.bells { display: grid; grid-template-columns: 1fr 1fr; gap: 0.625rem; }

@media (min-width: 68rem) {
  .setup { grid-template-columns: 20rem minmax(0, 1fr); }
}
