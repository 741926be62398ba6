.slip {
  display: grid;
  grid-template-columns: minmax(0, 1fr);
  align-content: start;
  gap: 0.5rem;
  padding: 1rem;
  border: 1px dashed var(--input);
  break-inside: avoid;
}
h2 { font-size: 1.25rem; }
h3 { color: var(--muted-foreground); font-size: 0.8125rem; }
section { padding-top: 0.5rem; border-top: 1px solid var(--border); }
textarea {
  width: 100%;
  min-height: 0;
  max-height: none;
  padding: 0.125rem 0;
  border: 0;
  border-radius: 0;
  background: none;
  box-shadow: none;
  font-style: italic;
  resize: none;
}

/* A text box can't break between its lines, so paper has the work as plain text. */
.printed-work { display: none; padding-block: 0.125rem; font-style: italic; white-space: pre-wrap; }

/* In a grid, a lesson that moves to the next page doesn't push those after it along. */
@media print {
  .slip, .printed-work { display: block; }
  section { margin-top: 0.5rem; }
}
