@import "stet/look";

@palette { color: #c4562a; gray: warm }

:root {
  --font-heading: "Iowan Old Style", "Palatino Linotype", Georgia, "Liberation Serif", serif;
  --night: #221714;
  --glass: rgb(34 23 20 / 0.88);
  --cream: #f7eedb;
  --gold: #ffcf5c;
}

body { margin: 0; background: var(--night) }
h1, h2, h3, p { margin: 0 }

.page { display: grid; grid-template: auto minmax(0, 1fr) / minmax(0, 1fr); height: 100dvh; color: var(--cream); background: var(--night) }
.page > header { display: flex; align-items: center; gap: 0 2rem; padding: 0.4rem 1.1rem }
.page > header h1 { font-size: 1.35rem; white-space: nowrap }

main { display: grid }

/* The picture that each screen is built around. */
.stage { position: relative; overflow: hidden; min-width: 0 }
