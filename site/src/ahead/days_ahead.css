.days-ahead { max-width: 64rem; }
.days-ahead :global(tr:has(.has-open)) { --row-background: var(--open-wash); }
.badge.has-open { margin-inline-end: 0.375rem; background: var(--open); color: var(--card); }

/* The row that has the focus is outlined, which needs room round its text. */
.days-ahead :global(:is(th, td)) { padding-inline: 0.625rem; }
