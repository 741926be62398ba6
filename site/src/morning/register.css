ul { min-height: 0; margin: -0.375rem -0.375rem 0; padding: 0; overflow-y: auto; list-style: none; }
.people { --tone: var(--open); --wash: var(--open-wash); flex: 2 1 0; }
.classes { --tone: var(--trip); --wash: var(--trip-wash); flex: 1 1 0; }
h3 { padding-top: 0.5rem; border-top: 1px solid var(--border); }

li {
  display: flex;
  flex-wrap: wrap;
  align-items: start;
  margin: 0 0 2px;
  padding-inline: 0.375rem;
  border-radius: 0.375rem;
}
li:hover { background: var(--muted); }
li.out { background: var(--wash); }
input:checked { border-color: var(--tone); background-color: var(--tone); }
label {
  display: flex;
  flex: 1 1 0;
  align-items: center;
  gap: 0.5rem;
  padding-block: 0.25rem;
  font-weight: 400;
  cursor: pointer;
}
.out label { color: var(--tone); font-weight: 600; }

.reminder { flex-basis: 100%; margin: -0.125rem 0 0.125rem 1.5rem; }
.periods { display: flex; flex-wrap: wrap; gap: 2px; padding-block: 2px; }
.periods button {
  width: 1.375rem;
  border: 1px dashed transparent;
  border-radius: 0.25rem;
  color: var(--muted-foreground);
  font-size: 0.75rem;
  line-height: 1.375rem;
  text-align: center;
}
:is(.out, li:hover) .periods button { border-color: var(--tone); color: var(--tone); }
.out .periods button[aria-pressed="true"] {
  border-style: solid;
  background: var(--tone);
  color: var(--card);
}

@media (max-width: 68rem) {
  .people, .classes { flex: none; max-height: 14rem; }
  ul { display: grid; grid-template-columns: repeat(auto-fill, minmax(17rem, 1fr)); gap: 0 1rem; }
}
