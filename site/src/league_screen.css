.team-cards { display: grid; gap: 1rem; grid-template-columns: repeat(auto-fill, minmax(18rem, 1fr)) }
.team-card > .row { flex-wrap: nowrap }
.team-card h2 { margin: 0; font-size: 1.1rem }

.scorers { flex: 1; margin: 0; padding: 0; list-style: none }
.scorers li { display: flex; align-items: center; gap: .5rem; min-height: 2rem }
