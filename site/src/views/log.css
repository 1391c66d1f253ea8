ol { display: grid; grid-template-columns: auto 1fr; align-content: start; gap: 0.2rem 0.7rem; margin: 0; padding: 0; font-size: 0.85rem; line-height: 1.2; list-style: none }
li { display: grid; grid-column: span 2; grid-template-columns: subgrid; margin: 0 }
span:first-child { font-variant-numeric: tabular-nums; white-space: nowrap }
.ore { font-weight: 700; color: #1f4f96 }
