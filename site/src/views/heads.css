fieldset { display: grid; gap: 0.6rem; outline: none; }

.head {
  display: grid;
  grid-template-columns: auto 1fr auto;
  align-items: center;
  gap: 0 0.5rem;
}

.count { color: var(--muted-foreground); font-size: 0.8125rem; text-align: end; }
textarea, .doubts { grid-column: 1 / -1; }

textarea {
  min-height: 0;
  font-size: 0.875rem;
  font-variant-numeric: tabular-nums;
  word-spacing: 0.2em;
  resize: none;
}

/* Paper can't be scrolled. */
@media screen {
  textarea { max-height: 9rem; }
}

.unknown textarea { border-style: dashed; }
.doubts p { margin-top: 0.25rem; font-size: 0.8125rem; overflow-wrap: anywhere; }
