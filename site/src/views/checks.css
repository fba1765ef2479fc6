.checks { display: grid; gap: 0.55rem; margin: 0; padding: 0; }
li { margin: 0; }

/* The margin is half of the slider's thumb, so the pointers line up under it. */
.track {
  position: relative;
  height: 0.5rem;
  margin: 0 8px;
  border-radius: 1rem;
  background: color-mix(in srgb, var(--bad) 22%, transparent);
}

.band { position: absolute; height: 100%; min-width: 2px; border-radius: inherit; background: var(--good); }
.pointer { position: absolute; top: -0.3rem; width: 2px; height: 1.1rem; translate: -1px; background: var(--foreground); }

.standing { display: flex; align-items: center; gap: 0.4rem; }
.standing :global(svg) { color: var(--good); }
.broken .standing, .broken .standing :global(svg) { color: var(--bad); font-weight: 700; }

.figures { text-align: end; white-space: nowrap; line-height: 1.25; }
.figures small { display: block; color: var(--muted-foreground); font-weight: 400; }
