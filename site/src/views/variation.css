.between { --source: var(--chosen); }
.within { --source: var(--good); }

.split-bar { display: flex; gap: 2px; height: 1.1rem; overflow: hidden; border-radius: 0.3rem; }
.split-bar div { background: var(--source); }

.sources { display: grid; grid-template-columns: repeat(auto-fit, minmax(15rem, 1fr)); gap: 0.75rem 2rem; }
.sources p { color: var(--muted-foreground); }
h3 { font-size: 1rem; }
h3 b { color: var(--source); font: 700 1.9rem var(--font-heading); }

.unevenness {
  padding: 0.7rem 1rem;
  border-radius: var(--radius);
  background: color-mix(in srgb, var(--given-away) 18%, transparent);
}

.head-table { display: grid; grid-template-columns: minmax(0, 1fr); gap: inherit; }
.variation :global(:is(th, td):first-child) { width: 4rem; font-weight: 700; }

@media screen {
  .printed { display: none; }
}

@media print {
  .paged { display: none; }
}

@media (max-width: 44rem) {
  .variation :global(:is(th, td)) { padding-inline: 0.2rem; font-size: 0.75rem; }
  .variation :global(:is(th, td):first-child) { width: auto; }
}
