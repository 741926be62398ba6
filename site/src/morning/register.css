ul { min-height: 0; margin: -0.375rem -0.375rem 0; padding: 0; overflow-y: auto; list-style: none; }
.people { --tone: var(--open); --wash: var(--open-wash); flex: 2 1 0; }
.classes { --tone: var(--trip); --wash: var(--trip-wash); flex: 1 1 0; }
h3 { padding-top: 0.5rem; border-top: 1px solid var(--border); }

/* The box hangs in a column of its own, so that a near miss can't land on a period. */
li {
  --box-column: 1.5rem;
  --days-column: 1.5rem;
  position: relative;
  display: flex;
  flex-wrap: wrap;
  align-content: start;
  align-items: start;
  margin: 0 0 2px;
  padding-inline: calc(0.375rem + var(--box-column)) calc(0.375rem + var(--days-column));
  border-radius: 0.375rem;
}
li:hover { background: var(--muted); }
li.out { background: var(--wash); }
input:checked { border-color: var(--tone); background-color: var(--tone); }

/* Periods go below a name that they'd squeeze. A word only breaks if it's wider than the row. */
label {
  display: flex;
  flex: 1 1 7rem;
  min-width: auto;
  max-width: calc(100% + var(--box-column));
  align-items: center;
  gap: 0.5rem;
  margin-inline-start: calc(-1 * var(--box-column));
  padding-block: 0.25rem;
  font-weight: 400;
  cursor: pointer;
}
.classes label { flex-basis: 4rem; }
.out label { color: var(--tone); font-weight: 600; }
label span { min-width: 0; overflow-wrap: break-word; }

/* A name always has its bold width, so that a tick doesn't send its periods to the next line. */
label span::after {
  content: attr(data-name);
  display: block;
  height: 0;
  overflow: hidden;
  visibility: hidden;
  font-weight: 600;
}

.reminder, .until { flex-basis: 100%; margin: -0.125rem 0 0.125rem; }
.preview { display: block; white-space: normal; }
.until { color: var(--tone); font-size: 0.75rem; }
.periods { display: flex; flex-wrap: wrap; gap: 2px; padding-block: 2px; }
.periods button {
  width: 1.375rem;
  border: 1px dashed transparent;
  border-radius: 0.25rem;
  color: var(--muted-foreground);
  font-size: 0.75rem;
  line-height: 1.375rem;
  text-align: center;
}
:is(.out, li:hover) .periods button { border-color: var(--tone); color: var(--tone); }
.out .periods button[aria-pressed="true"] {
  border-style: solid;
  background: var(--tone);
  color: var(--card);
}

@media (max-width: 68rem) {
  .people, .classes { flex: none; max-height: 14rem; }
  ul { display: grid; grid-template-columns: repeat(auto-fill, minmax(min(18.5rem, 100%), 1fr)); gap: 0 1rem; }
}
