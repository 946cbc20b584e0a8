.standings :global(:is(td, th):first-child) { text-align: start }
.standings :global(tr:has(.mine)) { --row-background: var(--selected) }
.standings a { color: inherit; font-weight: 600; text-decoration: none }
.standings a:hover { text-decoration: underline }
.place { display: inline-block; min-width: 1.25rem }
.pending { display: inline-flex; gap: .35rem }
