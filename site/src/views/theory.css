.theory {
  display: flex;
  flex-wrap: wrap;
  align-content: start;
  gap: 0.4rem 1.5rem;
  padding: 0.6rem 1.25rem 0.9rem;
  color: var(--ink);
  background:
    repeating-linear-gradient(#24405c12 0 1px, transparent 1px 16px),
    repeating-linear-gradient(90deg, #24405c12 0 1px, transparent 1px 16px),
    #eef3f5;
}

hgroup { display: flex; flex: 1 0 100%; flex-wrap: wrap; align-items: baseline; gap: 0 0.8rem }
hgroup p { font-size: 0.85rem; color: inherit }
h2 { font-size: 1.25rem }
.blank { font-style: italic }

figure { margin: 0 }
figcaption { margin: 0; font-size: 0.87rem; font-weight: 700; color: inherit }

.forecast {
  display: grid;
  flex: 1 1 19.5rem;
  grid-template: auto max(12rem, 26dvh) 1fr / 2.2rem 1fr;
  gap: 0 0.9rem;
}

.forecast figcaption { grid-column: span 2; margin-bottom: 0.5rem }
.forecast :global(ol) { grid-row: span 2 }
