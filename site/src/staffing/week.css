.week {
  display: grid;
  grid-template-columns: repeat(5, minmax(7rem, 1fr));
  gap: 0.375rem;
  padding: 0.25rem;
  overflow-x: auto;
}
section { display: grid; grid-row-start: 1; grid-template-rows: subgrid; }

.slot {
  display: grid;
  align-content: start;
  justify-content: start;
  gap: 0.125rem;
  min-height: 4.25rem;
  padding: 0.5rem 0.625rem;
  border: 1px solid transparent;
  border-radius: 0.5rem;
  color: var(--muted-foreground);
}
.slot span { display: flex; align-items: center; gap: 0.25rem; }
.slot small { color: inherit; font-weight: 400; }
.slot-teaching { background: var(--covered-wash); color: var(--covered); font-weight: 600; }
.slot-planning { background: var(--highlight); color: var(--foreground); }
.slot-free { border: 1px dashed var(--border); }
.slot-off {
  background: repeating-linear-gradient(135deg, var(--muted) 0 4px, transparent 4px 8px);
}
.slot:hover { border: 1px solid var(--muted-foreground); }
