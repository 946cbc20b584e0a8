.scoreboard :global(td) { height: 3.75rem; font-size: 1.2rem; font-variant-numeric: tabular-nums }
.scoreboard :global(:is(td, th):not(:first-child)) { text-align: center; border-inline-start: 1px solid var(--border) }
.scoreboard :global(td:first-child) { font-size: 1rem }
.total { font-size: 1.4rem }

.scoreboard :global(td:has(.differs)) { background: var(--warning-soft); box-shadow: inset 0 0 0 2px var(--warning-mark) }
.differs { display: inline-flex; gap: 3px; vertical-align: middle; font-weight: 700 }
.differs span { min-width: 1.7rem; padding: .15rem .25rem; border-radius: 4px }
.scoreboard :global(td:has(.settled)) { background: var(--success-soft) }
.settled { color: var(--success); font-weight: 700; text-decoration: underline dotted; text-underline-offset: .25em }
