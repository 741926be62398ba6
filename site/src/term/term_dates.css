.parts, .parts :global(form) { display: grid; gap: 0.625rem; }
.parts :global(form + form) { margin-top: 0.625rem; padding-top: 1rem; border-top: 1px solid var(--border); }
.parts :global(form .row) { align-items: end; }
.parts :global(form .row > label) { flex: 1 1 9rem; }
