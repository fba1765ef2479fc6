.margin {
  display: grid;
  flex-basis: 100%;
  grid-template-columns: repeat(auto-fit, minmax(13rem, 1fr));
  column-gap: 1.5rem;
  margin: 0;
  padding-top: 0.25rem;
  border-top: 1px solid rgb(255 255 255 / 18%);
}

/* Neighbors share their rows, so the settings stay level when only some of the titles wrap. */
.margin > div { display: grid; grid-row: span 3; grid-template-rows: subgrid; padding-top: 0.75rem; }
dd:only-of-type { grid-row: span 2; }
.source { white-space: nowrap; }

dt { color: var(--pea); font-weight: 400; }
dd { margin: 0; }

@container (max-width: 30rem) {
  .margin { text-align: center; }
}
