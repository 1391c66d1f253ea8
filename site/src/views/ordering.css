.timeline { display: grid; gap: 0.25rem }
small { font-size: 0.7rem; letter-spacing: 0.1em; text-transform: uppercase; color: #6b5646 }

.evidence { padding: 0.5rem 0.7rem; border-radius: 0.6rem; font-size: 0.87rem; background: #ecdcba }
.caveat { font-style: italic }
