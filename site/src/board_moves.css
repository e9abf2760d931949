.moves { border: 1px solid var(--border); border-radius: var(--radius); background: var(--card) }
.no-move { padding: 1rem; color: var(--muted-foreground) }

.best { display: grid; gap: .75rem; padding: 1rem }
.best > button { width: 100%; height: 2.75rem }
.title { display: flex; align-items: center; gap: .875rem }
.title h3 { margin: 0; font-size: 1.25rem; line-height: 1.25; overflow-wrap: anywhere }
