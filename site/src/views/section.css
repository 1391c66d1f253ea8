.section { flex: 99 1 17rem; min-width: 0; margin: 0 }
figcaption { margin: 0; font-size: 0.87rem; font-weight: 700; color: inherit }

/* Its margins are for the flags and the scale. */
.room { display: grid; place-items: start center; height: clamp(9rem, 26dvh - 1.2rem, 40vw); margin: 1.5rem 0 1.2rem; container-type: size }
.land { position: relative }
canvas, svg { position: absolute; inset: 0; width: 100%; height: 100%; overflow: visible }

polyline, path { fill: none; stroke: var(--ink); stroke-width: 1.5; vector-effect: non-scaling-stroke }
.casing { stroke: white; stroke-width: 4 }
.bore { stroke: var(--night); stroke-width: 2; stroke-dasharray: 5 3 }

small { position: absolute; font-size: 0.78rem; font-weight: 700; line-height: 1.2; white-space: nowrap; color: inherit }
.flag { position: absolute; top: -1.2rem; width: 1px; background: var(--ink) }
.flag::after { content: ""; position: absolute; bottom: 0; left: -5px; width: 11px; height: 10px; background: inherit }
.at-vent::after { clip-path: polygon(0 0, 100% 0, 50% 100%) }
.at-rig::after { clip-path: polygon(50% 0, 100% 100%, 0 100%) }
.at-vent small { right: 0.4rem }
.at-rig small { left: 0.4rem }

.bar { position: absolute; top: calc(100% + 0.4rem); left: 0; height: 0.4rem; border: solid var(--ink); border-width: 0 1.5px 1.5px }
.bar small { top: -0.2rem; left: calc(100% + 0.4rem) }
