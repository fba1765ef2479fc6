@import "stet/look";

@palette { color: #2f6b3a; gray: warm }

:root {
  --font-heading: "Iowan Old Style", "Palatino Linotype", Palatino, Charter, "Bitstream Charter", Georgia, serif;
  --radius: 0.5rem;

  /* The colors of a can's label, which are the same by day and by night. */
  --enamel: #17402a;
  --cream: #fbf6e6;
  --pea: #b5dd7b;
  --corn: #f4cb5a;

  --paper: light-dark(#f5f0e1, #131511);
  --panel: light-dark(#fffdf7, #1d201a);
  --good: light-dark(#3d8548, #7fc284);
  --bad: light-dark(#c23a22, #ff8a70);
  --given-away: light-dark(#d99a1c, #e0ad45);
  --chosen: light-dark(#6a3fa0, #c3a4f0);
}

html { scroll-padding-top: 5rem; }
body { background: var(--paper); }

h1, h2, h3, p { margin: 0; }
h1, h2 { font-family: var(--font-heading); }

main {
  display: grid;
  grid-template: "sheet answer" auto "sheet findings" 1fr / 24rem minmax(0, 1fr);
  align-items: start;
  gap: 1.25rem 2rem;
  max-width: 88rem;
  margin: 0 auto;
  padding: 1.5rem;
}

.answer { grid-area: answer; border-radius: 1rem; }
.sheet { display: grid; grid-area: sheet; gap: 1.5rem; }
.sheet fieldset { min-width: 0; margin: 0; padding: 0; border: 0; }
.sheet legend { margin-bottom: 0.5rem; padding: 0; font: 700 1.2rem var(--font-heading); }
.small-print { color: var(--muted-foreground); font-size: 0.875rem; }

.findings { display: grid; grid-area: findings; grid-template-columns: minmax(0, 1fr); gap: 1.25rem; }

.panel {
  --background: var(--panel);

  display: grid;
  grid-template-columns: minmax(0, 1fr);
  gap: 0.9rem;
  padding: 1.25rem 1.5rem;
  border: 1px solid var(--border);
  border-radius: 1rem;
  background: var(--panel);
}

.panel > header { display: flex; align-items: center; justify-content: space-between; gap: 1rem; min-height: 2rem; }
.panel h2 { font-size: 1.4rem; }

/* A row whose middle column stands for the dial, from its lowest mark to its highest. */
.gauge-row {
  display: grid;
  grid-template-columns: min(16rem, 36%) minmax(0, 1fr) var(--figure-width, 6.5rem);
  align-items: center;
  gap: 0.1rem 1rem;
  font-variant-numeric: tabular-nums;
}

.explorer.cautious { --figure-width: 11rem; }
.gauge-row > :last-child { justify-self: end; }
.trial { padding-top: 1rem; border-top: 1px solid var(--border); }
.trial input { width: 100%; margin: 0; }

@media (max-width: 62rem) {
  main { grid-template: "answer" "sheet" "findings" / minmax(0, 1fr); padding: 1rem; }
}

@media (max-width: 44rem) {
  .panel { padding: 1rem; }
  .panel > header { flex-wrap: wrap; gap: 0.5rem; }
  .gauge-row { grid-template-columns: minmax(0, 1fr) auto; row-gap: 0.35rem; }
  .gauge-row > :nth-child(2) { grid-area: 2 / 1 / auto / -1; }
}

/* On paper the findings come first, and the sheet follows as their record. */
@media print {
  body { background: none; print-color-adjust: exact; }
  main { grid-template: "answer" "findings" "sheet" / minmax(0, 1fr); padding: 1rem 0; }
  .panel, .sheet fieldset { break-inside: avoid; }
  .sheet button { display: none; }
}
