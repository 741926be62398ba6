.in-hand { min-height: 2.25rem; }
.in-hand label { display: flex; align-items: center; gap: 0.5rem; }
.in-hand input { width: 4rem; }

.squares {
  display: grid;
  grid-template-columns: repeat(var(--columns), minmax(2.5rem, 1fr));
  gap: 2px;
  padding: 0.25rem;
  overflow-x: auto;
}

.square {
  display: grid;
  place-content: center;
  gap: 0;
  aspect-ratio: 1;
  border-radius: 0.25rem;
  background: var(--desk);
  line-height: 1.2;
  text-align: center;
}
.square:hover { background: var(--highlight); }
.square.room {
  border: 1px solid var(--covered);
  background: var(--covered-wash);
  color: var(--covered);
  font-weight: 600;
}
.square small { color: inherit; font-size: 0.6875rem; font-weight: 400; }
.square[aria-pressed="true"], .unplaced [aria-pressed="true"] {
  background: var(--pencil);
  color: var(--chalkboard);
}
