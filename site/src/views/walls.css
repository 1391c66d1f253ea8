/* The question comes in under the notebook, so that the list of walls stays put. */
.sidebar { display: flex; flex-direction: column-reverse }
.notebook { flex: 1 }

@media (max-width: 60rem) and (orientation: portrait) { .sidebar { flex-direction: column } }

.walls { margin: 0 -0.5rem; padding: 0; list-style: none }
.walls li + li { border-top: 1px solid var(--rule) }

.walls button {
  display: flex;
  align-items: center;
  justify-content: start;
  gap: 0.7rem;
  width: 100%;
  min-height: 2.8rem;
  padding: 0.3rem 0.5rem;
  text-align: left;
}

.walls button:hover, .walls button[aria-current="true"] { background: #ecdcba }
.walls small { display: block; font-size: 0.72rem }

/* Beside the picture, nine rows have to fit above the question. */
@media (min-width: 60.01rem) {
  .notebook { gap: 0.5rem; padding-top: 0.8rem }
  hgroup { display: flex; align-items: baseline; justify-content: space-between }
  .walls button { min-height: 2.1rem; padding-block: 0; line-height: 1.1 }
}
