/* It's painted like the board beyond the outfield fence, in light mode and dark. */
.fence {
  --background: #143524;
  --row-background: #143524;
  --border: #2f5842;
  padding: .5rem 1.25rem .75rem;
  border-radius: calc(var(--radius) * 1.5);
  background: var(--background);
  color: var(--foreground);
  container-type: inline-size;
}
.scoreboard :global(td) { height: 4.25rem; padding-block: .25rem; font-size: 1.35rem; font-variant-numeric: tabular-nums }
.scoreboard :global(tr:last-child td) { border-bottom: 0 }
.scoreboard :global(:is(td, th):not(:first-child)) { min-width: 3.5rem; text-align: center }
.scoreboard :global(td:first-child) { width: 25%; font-size: 1.05rem }
.total { color: #ffe08a }

/* The innings scroll between the teams, which `pin-first` holds, and the totals. */
.scoreboard { display: grid; grid-template-columns: minmax(min-content, 1fr); margin-inline: 0; padding-inline: 0 }
.scoreboard :global(:is(td, th):last-child) {
  position: sticky;
  inset-inline-end: 0;
  border-inline-start: 1px solid var(--border);
  background-color: var(--background);
}
.scoreboard :global(th:last-child) { z-index: 3 }

/* The grid's column is as wide as the table, and 100cqw is the room for it. So this line has a
   height just when the innings scroll. */
.scoreboard::after {
  content: "← Scroll for more innings →" / "";
  position: sticky;
  inset-inline-start: 0;
  box-sizing: content-box;
  width: 100cqw;
  height: 0;
  padding-bottom: clamp(0px, (100% - 100cqw - 1px) * 100, 1.5rem);
  overflow: hidden;
  color: var(--muted-foreground);
  font-size: .8rem;
  line-height: 1.5rem;
  text-align: center;
}

.differs { display: inline-grid; overflow: hidden; border-radius: 5px; outline: 3px solid #ffc53d; vertical-align: middle }
.differs span { min-width: 2.25rem; font-size: 1.1rem; font-weight: 700; line-height: 1.55rem }
.differs .away-book, .differs .home-book { color-scheme: light }
.settled { color: var(--success); font-weight: 700; text-decoration: underline dotted; text-underline-offset: .25em }

/* Seven innings fit across a phone. */
@media (max-width: 640px) {
  .fence { padding-inline: .6rem }
  .scoreboard :global(td) { font-size: 1.05rem }
  .scoreboard :global(:is(td, th):not(:first-child)) { min-width: 1.9rem; padding-inline: .15rem }
  .scoreboard :global(td:first-child) { width: auto; padding-inline-end: .3rem }
  .scoreboard :global(td:last-child) { white-space: normal; line-height: 1.2 }
  .differs { outline-width: 2px }
  .differs span { min-width: 1.5rem; font-size: 1rem }
}

/* The key under a board names each team's book in a badge. The look keeps a badge on one line, where
   a long name would run off a phone. */
.badge { max-width: 100%; height: auto; white-space: normal }
