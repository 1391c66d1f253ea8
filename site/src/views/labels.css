.leader { position: absolute; inset: 0; width: 100%; height: 100%; pointer-events: none }
.leader line { stroke: white; stroke-width: 1.5; stroke-dasharray: 3 2 }
.leader circle { fill: white; stroke: var(--night); stroke-width: 1.5 }

.tag {
  z-index: 1;
  padding: 0.15rem 0.55rem;
  border-radius: 0.3rem;
  font-size: 0.85rem;
  font-weight: 600;
  white-space: nowrap;
  color: var(--night);
  background: var(--cream);
  box-shadow: 0 1px 5px rgb(0 0 0 / 0.45);
  pointer-events: none;
}
