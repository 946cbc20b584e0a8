.notes { display: grid; gap: .5rem; margin: 0; padding: 0; list-style: none }
.note { padding: .5rem .7rem; border-radius: var(--radius); background: var(--secondary) }
.note p { margin: 0 }
.note-form > div { flex: 1; min-width: 0 }
