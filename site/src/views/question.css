.question {
  display: grid;
  gap: 0.5rem;
  padding: 0.9rem 1.1rem 1rem;
  overflow-y: auto;
}

h2 { font-size: 1.25rem }
.row { --gap: 0.5rem; margin-top: 0.2rem }
.choice { border: 0; color: var(--night); background: var(--cream) }
.choice:hover { background: white }
.choice[aria-pressed="true"] { background: var(--gold); box-shadow: 0 0 0 2px white }

/* They keep to one line, or the card would grow at an answer and move the choices. */
.actions { display: flex; justify-content: space-between; gap: 0.35rem }

@media (max-width: 60rem), (max-height: 36rem) {
  .question { gap: 0.2rem; padding: 0.5rem 0.6rem; font-size: 0.8rem }
  h2 { font-size: 1rem }
  .row { --gap: 0.35rem; margin-bottom: 0.15rem }
  button { padding-inline: 0.45rem; font-size: 0.78rem }
}

@media (max-height: 26rem) { .question p { font-size: 0.7rem } }
