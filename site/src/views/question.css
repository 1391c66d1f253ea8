.question {
  display: grid;
  gap: 0.5rem;
  padding: 0.9rem 1.1rem 1rem;
  overflow-y: auto;
}

h2 { font-size: 1.25rem }
.row { --gap: 0.5rem; margin-top: 0.2rem }
.choice { border: 0; color: var(--night); background: var(--cream) }
.choice:hover { background: white }
.choice[aria-pressed="true"] { background: var(--gold); box-shadow: 0 0 0 2px white }

/* They keep to one line, or the card would grow at an answer and move the choices. */
.actions { display: flex; justify-content: space-between; gap: 0.35rem }

.invitation {
  margin-left: auto;
  padding: 0.7rem 1.2rem;
  font-size: 1.05rem;
  box-shadow: 0 0 0 2px var(--cream), 0 4px 16px rgb(0 0 0 / 0.5);
  pointer-events: auto;
}

.leader { position: absolute; inset: 0; width: 100%; height: 100%; pointer-events: none }
.leader line { stroke: white; stroke-width: 1.5; stroke-dasharray: 3 2 }
.leader circle { fill: white; stroke: var(--night); stroke-width: 1.5 }

.tag {
  z-index: 1;
  padding: 0.15rem 0.55rem;
  border-radius: 0.3rem;
  font-size: 0.85rem;
  font-weight: 600;
  white-space: nowrap;
  color: var(--night);
  background: var(--cream);
  box-shadow: 0 1px 5px rgb(0 0 0 / 0.45);
  pointer-events: none;
}

@media (max-width: 60rem), (max-height: 36rem) {
  .question { gap: 0.2rem; padding: 0.5rem 0.6rem; font-size: 0.8rem }
  h2 { font-size: 1rem }
  .row { --gap: 0.35rem; margin-bottom: 0.15rem }
  button { padding-inline: 0.45rem; font-size: 0.78rem }
}

@media (max-height: 26rem) { .question p { font-size: 0.7rem } }
