.cards { display: grid; grid-template-columns: repeat(auto-fill, minmax(min(24rem, 100%), 1fr)); gap: 1.25rem }

/* The link in a room's heading covers its whole card. */
.room { position: relative; align-content: start }
.room:hover { border-color: var(--primary) }
.room a { color: inherit; text-decoration: none }
.room a::after { content: ""; position: absolute; inset: 0; z-index: 1 }

.faces { --gap: 0.875rem; margin: 0; padding: 0; list-style: none }
.faces li { display: grid; justify-items: center; gap: 0.125rem }
.step { display: flex; align-items: center; gap: 0.625rem }
