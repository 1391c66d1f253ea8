.windshield { cursor: crosshair; touch-action: none }
.windshield:active { cursor: grabbing }

.rock-name, .gauges {
  position: absolute;
  padding: 0.15rem 0.6rem;
  border-radius: 1rem;
  font-size: 0.8rem;
  white-space: nowrap;
  background: var(--glass);
  pointer-events: none;
}

.rock-name { translate: -50% -170% }
.sights { top: 50%; left: 50%; width: 12px; height: 12px; border: 2px solid white; border-radius: 50%; box-shadow: 0 0 0 1px var(--night); pointer-events: none }
.gauges { top: 0.75rem; left: 0.75rem; font-variant-numeric: tabular-nums }

.dashboard {
  position: absolute;
  inset: auto 0.75rem 0.75rem;
  display: flex;
  align-items: end;
  gap: 0.75rem;
  pointer-events: none;
}

/* On a small screen, the flight buttons would cover the wall that's asked about. */
@media (max-width: 60rem) {
  .dashboard { inset: auto 0.4rem 0.4rem }
  .dashboard.asking :global(.pad) { display: none }
}
