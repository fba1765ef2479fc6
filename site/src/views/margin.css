.margin {
  display: grid;
  flex-basis: 100%;
  grid-template-columns: repeat(auto-fit, minmax(13rem, 1fr));
  gap: 0.75rem 1.5rem;
  margin: 0;
  padding-top: 1rem;
  border-top: 1px solid rgb(255 255 255 / 18%);
}

dt { color: var(--pea); font-weight: 400; }
dd { margin: 0; }

@container (max-width: 30rem) {
  .margin { text-align: center; }
}
