.pad { display: grid; grid-template-columns: repeat(3, 2.6rem); gap: 4px; pointer-events: auto }

button {
  height: 2.6rem;
  padding: 0;
  border: 0;
  color: var(--cream);
  background: rgb(34 23 20 / 0.6);
  touch-action: none;
  user-select: none;
}

button.held { color: var(--night); background: var(--gold) }
