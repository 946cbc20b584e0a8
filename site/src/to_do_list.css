.to-do { margin-bottom: 2rem; padding: 1rem .5rem .5rem; border-inline-start: 4px solid var(--warning-mark) }
.to-do h2, .to-do > button { margin: 0 .75rem .4rem }
.to-do ul { margin: 0; padding: 0; list-style: none }
.to-do a { display: flex; align-items: center; gap: .85rem; padding: .55rem .75rem; border-radius: var(--radius); color: inherit; text-decoration: none }
.to-do a:hover { background: var(--secondary) }
.to-do a > div { display: grid; flex: 1 }
.to-do :global(svg) { flex: none; width: 1.2rem; height: 1.2rem; color: var(--muted-foreground) }
