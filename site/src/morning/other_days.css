/* Every row keeps a column for this button, so that a tick moves nothing. */
.other-days {
  position: absolute;
  inset-block-start: 2px;
  inset-inline-end: 0.25rem;
  display: grid;
  place-items: center;
  width: var(--days-column);
  height: 1.5rem;
  border-radius: 0.25rem;
  color: var(--tone);
}
.other-days :global(svg) { color: inherit; }
.other-days:is(:hover, [aria-expanded="true"]) { background: var(--card); }

.span-form {
  display: grid;
  flex-basis: 100%;
  grid-template-columns: auto minmax(0, 1fr);
  align-items: center;
  gap: 0.375rem 0.5rem;
  min-width: 0;
  padding-block: 0.25rem 0.5rem;
}
input, p { grid-column: 1 / -1; min-width: 0; }
input, .small:not(:hover) { background: var(--card); }
p, small { font-size: 0.75rem; line-height: 1.25; }
small::first-letter { text-transform: uppercase; }
