/* A name takes the width that's left, and two lines at most. Nothing of it is drawn outside those. */
.account-name { flex: 1; contain: inline-size; display: -webkit-box; -webkit-box-orient: vertical; -webkit-line-clamp: 2; overflow: hidden }
.account-name, .address { white-space: normal; overflow-wrap: anywhere }

.account-label { flex: 1; display: grid; grid-template-columns: auto minmax(0, 1fr); gap: .1rem .5rem; padding-block: .25rem }
.account-label > .address { font-weight: 600 }
.account-label :global(svg) { width: 1rem; height: 1rem; margin-top: .15rem; color: var(--muted-foreground) }
