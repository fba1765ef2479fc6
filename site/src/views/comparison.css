select { flex: none; width: auto; }
.pair { display: grid; grid-template-columns: repeat(auto-fit, minmax(15rem, 1fr)); gap: 0.75rem 2rem; }
figure { margin: 0; }
figcaption { margin: 0 0 0.4rem; color: inherit; font-size: inherit; }
svg { display: block; width: 100%; height: 7.5rem; box-shadow: 0 1px var(--border); }
line, polygon { vector-effect: non-scaling-stroke; }
line { stroke: var(--foreground); stroke-width: 1.5; }
polygon { fill: color-mix(in srgb, var(--good) 8%, transparent); stroke: var(--good); }
polygon.chosen { fill: color-mix(in srgb, var(--chosen) 25%, transparent); stroke: var(--chosen); stroke-width: 2; }
.given { fill: color-mix(in srgb, var(--given-away) 24%, transparent); }

.courses { display: grid; gap: 0.7rem; margin: 0; padding: 0; }

li {
  display: grid;
  grid-template-columns: min(16rem, 36%) minmax(0, 1fr) 9.5rem;
  align-items: center;
  gap: 0.2rem 1rem;
  margin: 0;
}

small { display: block; color: var(--muted-foreground); }
small.success { color: var(--good); font-weight: 700; }
.length div { height: 1.4rem; border-radius: 0 0.3rem 0.3rem 0; background: var(--given-away); }
.amount { font-variant-numeric: tabular-nums; text-align: end; }

@media (max-width: 44rem) {
  li { grid-template-columns: minmax(0, 1fr) auto; }
  .length { grid-area: 2 / 1 / auto / -1; }
  .length div { height: 0.6rem; }
}
