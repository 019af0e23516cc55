.filters { max-width: 100%; overflow-x: auto; white-space: nowrap; justify-self: start }

.board-cards {
  display: grid;
  grid-template-columns: repeat(auto-fill, minmax(16rem, 1fr));
  gap: 1rem;
  padding: 0;
  list-style: none;
}

.board-card { position: relative; display: flex; flex-direction: column; gap: 0.75rem; margin: 0; padding: 1rem }
.board-card:hover { border-color: var(--input) }
.board-card header { display: flex; align-items: center; justify-content: space-between; gap: 0.5rem; margin-bottom: 0.2rem }
.board-card h2 { margin: 0; font-size: 1.15rem }
.board-card > :last-child { margin-top: auto; font-size: 0.875em }

/* The heading's link covers the whole card. */
.board-card h2 a { color: inherit; text-decoration: none }
.board-card h2 a::after { content: ""; position: absolute; inset: 0 }

.contents { display: flex; align-items: center; gap: 0.875rem }

/* The board in miniature, with a dot for each place. */
.miniature { display: grid; flex: none; grid-template-columns: repeat(4, 0.7rem); gap: 0.35rem; padding: 0.5rem; border-radius: 0.4rem; background: #ecd9b4 }
.miniature span { height: 0.7rem; border-radius: 50%; background: var(--mark, #fffdf7) }
