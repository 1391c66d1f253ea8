h3 { font-size: 1.15rem }
ol { display: grid; gap: 0.3rem; margin: 0.4rem 0 0; padding: 0; list-style: none }
li { display: grid; gap: 0.4rem; margin: 0; padding-inline: 0.6rem }
h4 { display: flex; align-items: center; gap: 0.4rem; margin: 0; font-size: 0.9rem }

.right { color: #2f5a3c }
.unread { font-weight: 400; color: #6b5646 }
.misread { max-width: 30rem; padding-block: 0.5rem 0.6rem; border-radius: 0.6rem; background: #ecdcba }
.misread h4 { color: #9c2413 }
