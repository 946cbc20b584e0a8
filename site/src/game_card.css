.game-cards {
  display: grid;
  grid-template-columns: repeat(auto-fill, minmax(min(19rem, 100%), 1fr));
  gap: .75rem;
  margin: 0;
  padding: 0;
  list-style: none;
}
.game-card { display: grid; gap: .45rem; height: 100%; padding: .85rem 1rem; color: inherit; text-decoration: none }
.game-card:hover { border-color: var(--ring) }
.team { display: flex; align-items: center; gap: .6rem; min-width: 0 }
.team-name { flex: 1 }
.particulars { display: flex; flex-wrap: wrap; align-items: center; justify-content: space-between; gap: .25rem .75rem; margin-top: .2rem }
.runs { font-size: 1.2rem; font-variant-numeric: tabular-nums }
.winner { font-weight: 700 }
