.comparison { display: flex; flex-wrap: wrap; gap: 0.7rem 0.9rem; padding-bottom: 0.7rem }

.pair { display: grid; grid-template: auto 11rem / 2.4rem 2rem 1.6rem 2rem; row-gap: 0.35rem }
.pair small { font-size: 0.75rem; line-height: 1.2; white-space: nowrap; color: inherit }
.over-forecast, .over-core { justify-self: center; font-weight: 700 }
.over-forecast { grid-column: 2; color: var(--ink) }
.over-core { grid-column: 4 }
canvas { width: 100%; height: 100%; border-radius: 50% / 5px }

.depths, .marks { position: relative }
.depths small { position: absolute; right: 0.4rem; translate: 0 -50% }

/* A difference is a bar from one to the other, with a sign on it. */
.marks span { position: absolute; left: 3px; right: 0; min-height: 2px; background: var(--night) }

.marks span::after {
  content: "≠";
  position: absolute;
  top: 50%;
  left: 50%;
  translate: -50% -50%;
  width: 0.85rem;
  border-radius: 50%;
  font-size: 0.8rem;
  font-weight: 700;
  line-height: 0.85rem;
  text-align: center;
  color: white;
  background: var(--night);
}

.findings { display: grid; flex: 1 1 9rem; align-content: start; gap: 0.45rem; font-size: 0.87rem }
.findings span { white-space: nowrap }
.findings strong { font-size: 1.05rem }

.logs { display: grid; flex: 1 0 100%; grid-template-columns: repeat(auto-fit, minmax(9.5rem, 1fr)); gap: 0.6rem }
.logs ol { column-gap: 0.4rem; font-size: 0.78rem }
h4 { margin: 0 0 0.25rem; font-size: 0.85rem }
.expected { color: var(--ink) }
