.field-map {
  position: relative;
  flex: none;
  container-type: inline-size;
  width: var(--map-size);
  height: var(--map-size);
  font-size: clamp(0.7rem, var(--map-size) / 26, 1rem);
  box-shadow: 0 0 0 5px var(--cream), 0 6px 24px rgb(0 0 0 / 0.6);
}

canvas, .field-map > svg { position: absolute; inset: 0; width: 100%; height: 100% }
canvas { cursor: crosshair }
svg, .marker, .caption { pointer-events: none }

text { font-size: 3.1px; font-weight: 700; fill: var(--night); stroke: var(--cream); stroke-width: 0.5; paint-order: stroke }
.scale { fill: none; stroke: var(--night); stroke-width: 0.35 }
.cut { stroke: var(--ink); stroke-width: 0.45; stroke-dasharray: 1.4 0.9 }
.arrow { stroke: var(--night); stroke-width: 0.2; filter: drop-shadow(0 0 0.3px white) }

.marker {
  display: grid;
  place-items: center;
  width: 1.5em;
  height: 1.5em;
  border-radius: 50%;
  font-weight: 700;
  color: white;
  box-shadow: 0 0 0 1.5px white;
}

.vent { background: #3f6b4c }
.guess { background: #2c6cc0 }
.hole { background: var(--night) }
.rig { width: 2.5em; height: 2.5em; border: 3px dashed var(--night); box-shadow: 0 0 0 3px var(--gold) }
.turning { animation: turn 1.2s linear infinite }

.caption {
  position: absolute;
  padding: 0 0.4rem;
  border-radius: 1rem;
  font-size: max(0.75rem, 0.85em);
  font-weight: 700;
  line-height: 1.35;
  color: var(--cream);
  background: var(--glass);
  transform: translateY(1.9em);
}

.above { transform: translateY(calc(-100% - 1.9em)) }

/* The map's own lettering shrinks with it. */
@container (max-width: 20rem) { text { font-size: 5px; stroke-width: 1 } }

@keyframes turn { to { rotate: 1turn } }
@media (prefers-reduced-motion: reduce) { .turning { animation: none } }
