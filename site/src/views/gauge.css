.gauge { flex: none; width: clamp(11rem, 24cqi, 13rem); height: auto; }
.rim, .safe { fill: none; stroke-width: 7; }
.rim { stroke: rgb(255 255 255 / 14%); }
.safe { stroke: var(--pea); }
.tick { stroke: var(--cream); opacity: 0.6; }
.was { fill: var(--corn); }
.needle { fill: var(--cream); }
.knob { fill: #0f2e1d; stroke: rgb(255 255 255 / 22%); stroke-width: 5; stroke-dasharray: 2.3 2.3; }
text { fill: var(--cream); font-size: 13px; text-anchor: middle; }
.was-at { fill: var(--corn); }
.doubt { fill: var(--corn); font: 700 44px var(--font-heading); }

@media (prefers-reduced-motion: no-preference) {
  .needle { transition: rotate 0.5s cubic-bezier(0.3, 1.4, 0.5, 1); }
}
