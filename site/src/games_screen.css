.filters select { width: auto; max-width: 100% }
.days { --gap: 1.75rem }
.day { --gap: .6rem }
.day h2 { margin: 0; font-size: .95rem; color: var(--muted-foreground) }
