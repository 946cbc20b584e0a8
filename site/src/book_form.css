.book-form { max-width: none }

.innings {
  display: grid;
  grid-auto-flow: column;
  grid-template: repeat(3, auto) / minmax(7rem, 13rem);
  grid-auto-columns: minmax(3rem, 1fr);
  gap: .5rem;
  align-items: center;
  padding: .25rem;
  overflow-x: auto;
}
.heading { text-align: center; font-size: .85rem; color: var(--muted-foreground) }
.heading:first-child { text-align: start }
.team { display: grid; font-weight: 600 }
.team small { font-weight: 400 }
.innings input, .innings output { text-align: center; font-size: 1.35rem; font-variant-numeric: tabular-nums }
.innings input { width: 100%; height: 3rem; padding: 0 }
.innings output { font-weight: 700; overflow-wrap: normal }
.extra-inning { margin-inline-end: auto }

@media (max-width: 640px) {
  .innings { grid-auto-flow: row; grid-template: auto / 3rem 1fr 1fr }
  .team { text-align: center }
}

/* A box is too narrow for its message, which goes under the whole grid. */
@media (min-width: 641px) {
  .innings { position: relative; padding-bottom: 2rem }
  .innings :global(.field-error) { position: absolute; bottom: 0; inset-inline-start: .25rem }
}
