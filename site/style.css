@import "stet/look";

@palette { color: #c4562a; gray: warm }

:root {
  --font-heading: "Iowan Old Style", "Palatino Linotype", Georgia, "Liberation Serif", serif;
  --night: #221714;
  --glass: rgb(34 23 20 / 0.88);
  --cream: #f7eedb;
  --table: radial-gradient(at 50% 40%, #4a3329, #2a1c17);
  --rule: #dfcfae;
  --gold: #ffcf5c;
  --ink: #24405c;
}

body { margin: 0; background: var(--night) }
h1, h2, h3, p { margin: 0 }
h1, h2, h3 { font-family: var(--font-heading); letter-spacing: 0 }

.page { display: grid; grid-template: auto auto minmax(0, 1fr) / minmax(0, 1fr); height: 100dvh; color: var(--cream); background: var(--night) }
.page > header { display: flex; align-items: center; gap: 0 2rem; padding: 0.4rem 1.1rem }
.page > header h1 { font-size: 1.35rem; white-space: nowrap }

.page [role="tablist"] { border: 0; box-shadow: none }

/* On a narrow screen the names get smaller, and in a wide typeface they wrap. */
.page [role="tab"] { flex: 0 1 auto; font-size: min(1em, 3.8vw); line-height: 1.1; white-space: normal }

.page [role="tabpanel"] { display: grid; grid-template: minmax(0, 1fr) / minmax(0, 1fr); margin: 0; padding: 0 }

main { outline: 0; display: grid; grid-template: minmax(0, 1fr) / minmax(0, 1fr) 23rem }

.waiting { grid-area: 1 / 1 / -1 / -1; place-self: center; font: italic 1.5rem var(--font-heading) }

/* A flight button's tip covers the button above, which still has to be pressed. */
[role="tooltip"] { pointer-events: none }

/* The picture that each screen is built around. */
.stage { position: relative; overflow: clip; min-width: 0 }

/* The map keeps its size, however long the forecast is. On a short screen the sheet peeks out. */
.desk { display: grid; grid-template-columns: minmax(0, 1fr); overflow-y: auto }
.desk:has(.theory) { grid-template-rows: max(59%, min(100% - 2.2rem, 22rem)) auto }

.drill-site {
  display: flex;
  align-items: center;
  justify-content: space-evenly;
  container-type: size;
  background: var(--table);
  --map-size: min(100cqh - 3rem, 80cqw - 6rem);
}

/* The page of paper beside it. */
.notebook {
  display: flex;
  flex-direction: column;
  gap: 0.8rem;
  padding: 1.1rem 1.25rem;
  overflow-y: auto;
  color: #33231c;
  background: var(--cream);
}

.notebook > * { flex: none }
.notebook h2 { font-size: 1.4rem }
.notebook .hint { margin-top: auto; font-size: 0.82rem; color: #6b5646 }

.pin {
  display: inline-grid;
  place-content: center;
  flex: none;
  width: 1.75rem;
  height: 1.75rem;
  min-height: 0;
  padding: 0;
  border: 2px solid var(--night);
  border-radius: 50%;
  font-size: 0.85rem;
  font-weight: 700;
  color: var(--night);
  background: var(--gold);
  transition: none;
}

.pin.noted { color: var(--cream); background: #3f6b4c }
.placed { position: absolute; translate: -50% -50% }

@media (max-width: 60rem) {
  .page > header { flex-wrap: wrap; gap: 0 1rem; padding: 0.3rem 0.75rem }
  .page > header h1 { font-size: 1.1rem }
  main { grid-template-columns: minmax(0, 1fr) 17rem }
}

/* On an upright phone or tablet, the notebook goes under the picture and the page scrolls. */
@media (max-width: 60rem) and (orientation: portrait) {
  .page { height: auto; min-height: 100dvh }
  .page > header nav { order: 1; width: 100% }
  .page [role="tablist"] { justify-content: space-between; gap: 0.5rem }
  main { grid-template: auto 1fr / minmax(0, 1fr) }
  .stage { height: min(66svh, 135vw, 100svh - 16rem) }
  .drill-site { height: 74vw }

  /* The rig's buttons stay just under the map, and her theory comes after them. */
  main:has(.desk) { display: flex; flex-direction: column }
  .desk { display: contents }
  .theory { order: 1 }
  .desk ~ .notebook { flex: 1 }
}

/* A touch screen's buttons are taller, so the header gives up room for the question's last line. */
@media (max-width: 60rem) and (orientation: portrait) and (pointer: coarse) {
  .page > header { column-gap: 0; padding-block: 0 }
  .page > header h1 { font-size: min(1.1rem, 4.9vw) }
  .page > header > button { padding-inline: 0.4rem; font-size: min(1em, 3.8vw) }
  .page [role="tab"] { min-height: var(--control-height) }
  .stage[aria-label="Flight"] { max-height: calc(100svh - 17rem) }
}
