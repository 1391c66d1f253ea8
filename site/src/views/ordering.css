.timeline { display: grid; gap: 0.25rem }
small { font-size: 0.7rem; letter-spacing: 0.1em; text-transform: uppercase; color: #6b5646 }
