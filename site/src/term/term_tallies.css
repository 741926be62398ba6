.tally {
  display: inline-grid;
  grid-template-columns: clamp(6rem, 16vw, 16rem) 2.25rem;
  align-items: center;
  font-weight: 600;
  text-align: end;
}
.track { display: flex; height: 0.5rem; border-radius: 1rem; background: var(--desk); }
.share { border-radius: inherit; background: var(--covered); print-color-adjust: exact; }
