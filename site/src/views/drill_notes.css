.legs { display: grid; gap: 0.25rem; margin: 0; padding: 0; list-style: none }

.news { display: grid; justify-items: start; gap: 0.45rem; padding: 0.8rem 1rem; border-radius: 0.6rem; background: #ecdcba }
.news h3 { font-size: 1.25rem }
.strike { color: white; background: linear-gradient(135deg, #1f4f96, #2f74c8) }

details { margin: 0; padding-block: 0 }
details > p { padding-block: 0.4rem 0.6rem; font-size: 0.85rem }
