fieldset {
  display: grid;
  grid-template-columns: repeat(2, minmax(0, 1fr));
  align-items: start;
  gap: 0.75rem;
}

.entry { display: grid; gap: 0.3rem; }
.entry input { min-width: 0; font-variant-numeric: tabular-nums; }
.entry .input > span { white-space: nowrap; }
.small-print, .whole-row { grid-column: 1 / -1; }

/* A field has only one line, so on paper the product's name is text that wraps. */
.printed span { font-size: 0.875rem; font-weight: 500; }

.printed p {
  min-height: 2.25rem;
  padding: 0.4rem 0.625rem;
  border: 1px solid var(--border);
  border-radius: var(--radius);
  overflow-wrap: anywhere;
}

@media screen {
  .printed { display: none; }
}

@media print {
  .product { display: none; }
}
