.timeline { display: grid; gap: 0.25rem }
small { font-size: 0.7rem; letter-spacing: 0.1em; text-transform: uppercase; color: #6b5646 }

.evidence { padding: 0.5rem 0.7rem; border-radius: 0.6rem; font-size: 0.87rem; background: #ecdcba }
.caveat { font-style: italic }

/* A line mustn't wrap anew as its number changes, or the list would move under her finger. */
.evidence strong { display: inline-block; width: 3ch; text-align: center; font-variant-numeric: tabular-nums }
