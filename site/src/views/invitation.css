.invitation {
  margin-left: auto;
  padding: 0.7rem 1.2rem;
  font-size: 1.05rem;
  box-shadow: 0 0 0 2px var(--cream), 0 4px 16px rgb(0 0 0 / 0.5);
  pointer-events: auto;
}
