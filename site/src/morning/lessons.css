.meter { display: flex; gap: 3px; }
.meter span {
  flex: 1;
  height: 0.375rem;
  border-radius: 1rem;
  background: var(--border);
  transition: background 200ms;
}
.meter .covered { background: var(--covered); }

.scroller {
  display: grid;
  align-content: start;
  gap: 0.75rem;
  margin-inline: -0.375rem;
  padding: 0.25rem 0.375rem;
  overflow-y: auto;
}
.period { display: grid; gap: 0.25rem; }
.period header {
  display: flex;
  flex-wrap: wrap;
  align-items: baseline;
  justify-content: space-between;
  column-gap: 1rem;
}
.freed { color: var(--trip); font-size: 0.75rem; }

.lesson {
  --tone: var(--open);
  --wash: var(--open-wash);
  display: flex;
  align-items: center;
  justify-content: space-between;
  gap: 0.75rem;
  padding: 0.4375rem 0.625rem;
  border: 1px solid var(--border);
  border-radius: 0.5rem;
  scroll-margin-block: 2.5rem;
}
.lesson.covered { --tone: var(--covered); --wash: var(--covered-wash); }
.lesson:focus-visible { outline-offset: -1px; }
.lesson:hover { border-color: var(--muted-foreground); }
.lesson[aria-current="true"] { border-color: var(--foreground); background: var(--highlight); }
.what small {
  display: inline-block;
  margin-inline-start: 0.125rem;
  color: var(--muted-foreground);
}

.cover {
  display: flex;
  flex: none;
  align-items: center;
  gap: 0.25rem;
  max-width: 50%;
  padding: 0.125rem 0.625rem;
  border-radius: 1rem;
  background: var(--wash);
  color: var(--tone);
  font-size: 0.8125rem;
  font-weight: 600;
}
.cover.stuck { background: var(--tone); color: var(--card); }
