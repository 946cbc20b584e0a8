.disputes { display: grid; grid-template-columns: repeat(auto-fill, minmax(min(21rem, 100%), 1fr)); gap: 1rem; align-items: start }
.dispute { border-top: 3px solid var(--success-mark) }
.dispute.open { border-top-color: var(--warning-mark) }
.dispute > .row { align-items: start }
.dispute h3::first-letter { text-transform: uppercase }

.versions { display: grid; grid-template-columns: 1fr 1fr; gap: .5rem; margin: 0 }
.versions div { display: grid; align-content: space-between; padding: .6rem; border-radius: var(--radius); text-align: center }
.versions dt { color: inherit; font-size: .85rem }
.versions dd { margin: 0; font-size: 1.9rem; font-weight: 700; line-height: 1.2 }

.outcome { display: flex; gap: .7rem }
.outcome :global(svg) { flex: none; width: 1.25rem; height: 1.25rem; margin-top: .15rem; color: var(--success) }
.outcome p, .giving-up { margin: 0 }
.dispute > button { width: 100% }
