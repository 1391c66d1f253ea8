.replay {
  display: grid;
  grid-template: auto minmax(0, 1fr) auto / minmax(0, 1fr);
  padding: 1.2rem 1rem 1rem;
  background: var(--table);
}

.caption { min-height: 2.6rem; font: italic clamp(1rem, 1.8vw, 1.5rem) / 1.25 var(--font-heading); text-align: center }
canvas { width: 100%; height: 100%; object-fit: contain }

.player { display: flex; align-items: center; justify-self: center; gap: 0.8rem; width: min(36rem, 100%) }
.player input { flex: 1 }

.chapters { margin: 0; padding: 0; list-style: none }
.chapters button { display: block; width: 100%; padding: 0.55rem 0.7rem; border-radius: 0.4rem; text-align: left }
.chapters button:hover { background: #ecdcba }
.chapters button[aria-current="true"] { background: var(--gold) }

/* The way on stays in view, however many walls there are to read about. */
.notebook { padding-bottom: 0; scroll-padding-bottom: 4rem }
.onward { position: sticky; bottom: 0; display: grid; padding-block: 0.5rem 0.8rem; background: var(--cream) }

@media (max-width: 60rem) and (orientation: portrait) { .replay { max-height: 110vw } }
