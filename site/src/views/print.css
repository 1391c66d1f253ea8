.print { position: relative; display: block; width: 100%; aspect-ratio: 3 / 2; background: var(--rule) }
canvas, svg { position: absolute; inset: 0; width: 100%; height: 100% }
line { stroke: white; stroke-width: 3; stroke-dasharray: 7 4; filter: drop-shadow(0 0 1.5px black) }
circle { fill: white; stroke: var(--night); stroke-width: 3 }

.tag {
  position: absolute;
  bottom: 0.2rem;
  translate: -50%;
  padding: 0 0.3rem;
  border-radius: 0.25rem;
  font-size: 0.75rem;
  font-weight: 600;
  line-height: 1.5;
  white-space: nowrap;
  color: var(--night);
  background: var(--cream);
}
