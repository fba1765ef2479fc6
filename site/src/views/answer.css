.answer {
  container-type: inline-size;
  display: flex;
  flex-wrap: wrap;
  align-items: center;
  justify-content: center;
  gap: 1rem 1.75rem;
  min-height: 15rem;
  padding: 1.5rem 2rem;
  border: 0;
  background: var(--enamel);
  color: var(--cream);
}

.words { display: grid; flex: 1 1 0; gap: 0.6rem; }
h2 { font-size: 2rem; line-height: 1.1; }
h2 small { display: block; color: var(--pea); font-size: 1.25rem; }
h2 b { font-size: clamp(3rem, 8cqi, 4.5rem); font-variant-numeric: lining-nums; }
p b { white-space: nowrap; }
p { max-width: 38rem; }
.aside { color: var(--corn); }

.to-do { display: flex; flex-wrap: wrap; gap: 0.5rem; margin: 0; padding: 0; list-style: none; }
.to-do li { margin: 0; }
.to-do button { border: 1px solid var(--pea); background: transparent; color: inherit; }
.to-do button:hover { background: rgb(255 255 255 / 12%); }

.giveaway {
  display: flex;
  flex: none;
  flex-direction: column;
  gap: 0.75rem 1.5rem;
  margin: 0;
  padding-inline-start: 1.75rem;
  border-inline-start: 1px solid rgb(255 255 255 / 18%);
}

dt { color: var(--pea); font-weight: 400; }
dd { margin: 0; }
.figure b { color: var(--corn); font: 700 2.25rem/1.15 var(--font-heading); }
.giveaway .luck { max-width: 14rem; font-size: 0.875rem; }
.saving { font-size: 1.05rem; font-weight: 700; }

@container (max-width: 45rem) {
  .giveaway {
    display: grid;
    flex-basis: 100%;
    grid-template-columns: 1fr 1fr;
    padding: 1rem 0 0;
    border: 0;
    border-top: 1px solid rgb(255 255 255 / 18%);
  }

  .giveaway > :first-child { grid-row: span 2; }
}

@container (max-width: 30rem) {
  .words { flex-basis: 100%; text-align: center; }
  .to-do { justify-content: center; }
  .giveaway { display: flex; align-items: center; text-align: center; }
}
