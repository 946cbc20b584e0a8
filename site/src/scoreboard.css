.scoreboard :global(td) { height: 3.75rem; font-size: 1.2rem; font-variant-numeric: tabular-nums }
.scoreboard :global(:is(td, th):not(:first-child)) { text-align: center; border-inline-start: 1px solid var(--border) }
.scoreboard :global(td:first-child) { font-size: 1rem }
.total { font-size: 1.4rem }
