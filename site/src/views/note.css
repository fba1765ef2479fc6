.operator {
  display: grid;
  grid-template-columns: minmax(0, 1fr);
  justify-items: start;
  gap: 0.75rem;
  scroll-margin-bottom: 1rem;
  padding-top: 1rem;
  border-top: 1px solid var(--border);
}

.note {
  width: min(100%, 28rem);
  padding: 0.75rem;
  border: 1px solid var(--border);
  border-radius: var(--radius);
  background: var(--paper);
  font-size: 1rem;
}

/* A line that wraps is indented and split evenly, so it doesn't leave its unit standing alone. */
.note div {
  padding-inline-start: 1em;
  text-indent: -1em;
  white-space: pre-wrap;
  text-wrap-style: balance;
  overflow-wrap: anywhere;
}

@media print {
  .operator { display: none; }
}
