.rack { display: flex; gap: 0.5rem; height: var(--map-size); padding-top: 1.2rem }
.depths, .slot { position: relative; width: clamp(1rem, 5cqw, 3rem) }
.depths { width: 2.2rem }
.depths small { position: absolute; right: 0; translate: 0 -50%; white-space: nowrap }
.slot { border-radius: 0.4rem; background: rgb(0 0 0 / 0.3); box-shadow: inset 0 0 8px black }
.slot small { position: absolute; inset: -1.4rem 0 auto; text-align: center; font-weight: 700 }

canvas { display: block; width: 100%; border-radius: 50% / 5px }
.rising { animation: draw-up 2.4s linear }

@keyframes draw-up {
  from { clip-path: inset(0 0 100%) }
  to { clip-path: inset(0) }
}

@media (prefers-reduced-motion: reduce) { .rising { animation: none } }
