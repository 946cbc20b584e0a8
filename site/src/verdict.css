.verdict { display: grid; grid-template-columns: repeat(auto-fit, minmax(min(20rem, 100%), 1fr)); gap: 1.25rem 3rem; align-items: center }
.verdict h2 { margin: 0 0 .35rem; font-size: 1.5rem }
.verdict p { margin: 0 }

.bars { display: grid; grid-template-columns: fit-content(35%) 1fr auto; gap: .5rem .75rem; align-items: center }
.team { font-weight: 600 }
.runs { font-size: 1.35rem; font-variant-numeric: tabular-nums; text-align: end }
.bar { display: flex; height: 1.5rem; border-radius: 4px; overflow: hidden; background: var(--muted) }
.bar span { transition: width .4s }
.certain { background: var(--input) }
.certain.winning { background: var(--chart-1) }
.disputed { background: repeating-linear-gradient(-45deg, var(--warning-mark) 0 3px, var(--warning-soft) 3px 7px) }

.key { grid-column: 2 / -1; display: flex; align-items: center; gap: .35rem }
.key span { width: .9rem; height: .9rem; border-radius: 2px }
.key .disputed { margin-inline-start: .6rem }
