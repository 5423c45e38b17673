main.flow { max-width: 110rem }
input[type="search"] { flex: none; width: min(18rem, 100%) }

.board { display: grid; grid-template-columns: repeat(5, minmax(14.5rem, 1fr)); gap: 0.6rem; overflow-x: auto; position: relative }
.column { display: flex; flex-direction: column; gap: 0.5rem; padding: 0.5rem; border-radius: 12px; background: var(--tray) }
.column-heading { padding: 0.35rem 0.4rem 0 }
h2 { margin: 0; font-size: 1.15rem }

.cards { flex: 1; display: flex; flex-direction: column; gap: 0.5rem; min-height: 12rem }

.cards > :global(li) {
  position: relative;
  margin: 0;
  padding: 0;
  border: 1px solid var(--border);
  border-radius: 9px;
  background: var(--card);
}

.cards > :global(li:has(.turn.primary)) { box-shadow: inset 0 3px var(--ring) }

/* The handle goes in the corner, which leaves the card's whole width to its text. */
.cards > :global(li > button) { position: absolute; inset: 0.4rem 0.2rem auto auto }
