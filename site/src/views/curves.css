.lane {
  display: grid;
  grid-template-columns: 3.75rem minmax(0, 1fr) 4.75rem;
  align-items: end;
  gap: 0.5rem;
}

.line-titles, .ticks { position: relative; grid-column: 2; font-size: 0.75rem; }
.line-titles { height: 2.3rem; }
.ticks { height: 1.4rem; color: var(--muted-foreground); }
.line-titles span, .ticks span { position: absolute; bottom: 0; translate: -50%; white-space: nowrap; }
.line-titles .label { top: 0; font-weight: 700; background: linear-gradient(currentcolor 0 0) bottom / 1.5px 1.1rem no-repeat; }
.line-titles .floor, .line-titles .ceiling { color: var(--bad); }
.heading { color: var(--muted-foreground); font-size: 0.75rem; text-align: end; }

svg { display: block; width: 100%; height: 3.4rem; overflow: visible; box-shadow: 0 1px var(--border); }
.crowded svg { height: 2rem; }
line, polygon { vector-effect: non-scaling-stroke; }

.hill { fill: color-mix(in srgb, var(--good) 22%, transparent); stroke: var(--good); stroke-width: 1.25; }
.tail { fill: var(--bad); }
.mean { stroke: var(--good); stroke-dasharray: 2 2; }
.given { stroke: var(--given-away); stroke-width: 3; }
.can { stroke: var(--good); stroke-linecap: round; stroke-width: 7; opacity: 0.85; }
.limit { stroke: var(--bad); stroke-dasharray: 4 3; }
.limit.label { stroke: var(--foreground); stroke-dasharray: none; stroke-width: 1.5; }
.unknown { fill: var(--muted); }

/* These lie over the ends of a head's drawing, just above its dots. */
.ridge svg, .beyond { grid-area: 1 / 2; }
.beyond {
  position: relative;
  margin-bottom: 0.6rem;
  padding: 0 0.3rem;
  border: 1px solid;
  border-radius: 0.5rem;
  background: var(--panel);
  color: var(--bad);
  font-size: 0.75rem;
  font-weight: 700;
  line-height: 1.25;
  white-space: nowrap;
}

.lighter { justify-self: start; }
.heavier { justify-self: end; }

.share { font-variant-numeric: tabular-nums; text-align: end; }
.share.over { color: var(--bad); font-weight: 700; }

.key {
  display: flex;
  flex-wrap: wrap;
  gap: 0.25rem 1.25rem;
  margin: 0;
  padding: 0;
  color: var(--muted-foreground);
  font-size: 0.75rem;
}

.key li { display: flex; align-items: center; gap: 0.4rem; margin: 0; }
.key li::before { width: 0.6rem; height: 0.6rem; content: ""; }
.key .key-can::before { border-radius: 50%; background: var(--good); }
.key .key-beyond::before { width: auto; height: auto; color: var(--bad); font-weight: 700; content: "← →" / ""; }
.key .key-bad::before { background: var(--bad); }
.key .key-given::before { width: 1rem; height: 3px; background: var(--given-away); }

@media (max-width: 44rem) {
  .lane { grid-template-columns: 2.9rem minmax(0, 1fr) 3.6rem; gap: 0.25rem; font-size: 0.75rem; }
  .line-titles, .ticks, .heading, .beyond { font-size: 0.6875rem; }
  .heading { align-self: start; }
  .can { stroke-width: 4; }
  svg { height: 2.75rem; }
}
