.standings :global(:is(td, th):first-child) { text-align: start }
.standings :global(tr:has(.mine)) { --row-background: var(--selected) }
.standings a { color: inherit; font-weight: 600; text-decoration: none }
.standings a:hover { text-decoration: underline }
.team { display: flex; align-items: center }
.place { flex: none; width: 1.5rem }
.pending { display: inline-flex; gap: .35rem }

/* The wins and losses fit across a phone, and the rest scrolls. */
@media (max-width: 640px) {
  .standings :global(td:first-child) { min-width: 9.5rem; white-space: normal }
  .standings :global(:is(td, th):not(:first-child)) { padding-inline: .2rem }
}
