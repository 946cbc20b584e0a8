.envelope { display: flex; align-items: center; gap: .9rem; padding: 1rem; border: 1px dashed var(--input); border-radius: var(--radius) }
.envelope.sealed { border: 1px solid transparent; background: var(--selected) }
.envelope :global(svg) { flex: none; width: 1.5rem; height: 1.5rem; color: var(--muted-foreground) }
.envelope.sealed :global(svg) { color: var(--primary-text) }
.envelope p { margin: 0 }
