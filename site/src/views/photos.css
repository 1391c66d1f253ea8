.photos {
  display: grid;
  grid-template-columns: repeat(auto-fill, minmax(max(14.5rem, 27%), 1fr));
  align-content: safe center;
  gap: 1rem;
  margin: 0;
  padding: 1rem;
  overflow-y: auto;
  list-style: none;
  background: var(--table);
}

li {
  position: relative;
  display: grid;
  align-content: start;
  gap: 0.45rem;
  padding: 0.45rem 0.45rem 0.6rem;
  border-radius: 0.3rem;
  text-align: center;
  color: var(--night);
  background: var(--cream);
  box-shadow: 0 4px 14px rgb(0 0 0 / 0.45);
  transition: rotate 0.2s;
}

.clash { rotate: -1.6deg; outline: 3px solid #e5533d }
.unread { place-content: center; min-height: 9rem; border: 2px dashed #6b5646; background: none; box-shadow: none }

.frame { display: block; width: 100%; padding: 0 }
.pin { position: absolute; top: -0.5rem; left: -0.4rem }

.verdict {
  position: absolute;
  top: -0.5rem;
  right: 0.4rem;
  display: flex;
  align-items: center;
  gap: 0.2rem;
  padding: 0.05rem 0.5rem;
  border-radius: 1rem;
  font-size: 0.75rem;
  color: white;
  background: #3f6b4c;
}

.clash .verdict { background: #c2341f }

/* On a phone they're in one row that scrolls, which leaves the list in view. */
@media (max-width: 60rem) and (orientation: portrait) {
  .photos { grid: auto / auto-flow max(14.5rem, 29%); overflow-x: auto }
}
