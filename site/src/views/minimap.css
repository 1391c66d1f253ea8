.minimap {
  position: absolute;
  top: 0;
  right: 0;
  aspect-ratio: 1;
  overflow: clip;
  border-radius: 0.6rem;
  box-shadow: 0 0 0 2px var(--glass), 0 3px 12px rgb(0 0 0 / 0.35);
}

.aside { visibility: hidden }
canvas, svg { position: absolute; inset: 0; width: 100%; height: 100% }
svg { fill: white; stroke: var(--night); stroke-width: 0.9; pointer-events: none }
.minimap .placed { width: 1.15rem; height: 1.15rem; border-width: 1px; font-size: 0.7rem }

/* A small screen needs the room for labels. */
@media (max-width: 60rem), (max-height: 36rem) { .minimap { display: none } }
