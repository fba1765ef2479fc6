fieldset {
  display: grid;
  grid-template-columns: repeat(2, minmax(0, 1fr));
  align-items: start;
  gap: 0.75rem;
}

.entry { display: grid; gap: 0.3rem; }
.entry input { min-width: 0; font-variant-numeric: tabular-nums; }
.entry .input > span { white-space: nowrap; }
.note, .whole-row { grid-column: 1 / -1; }
