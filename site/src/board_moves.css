.moves { border: 1px solid var(--border); border-radius: var(--radius); background: var(--card) }
.no-move { padding: 1rem; color: var(--muted-foreground) }

.best { display: flex; flex-wrap: wrap; align-items: start; gap: 1rem; padding: 1rem }
.best > div { flex: 1 1 14rem; min-width: 0; --gap: .5rem }
.best h3 { font-size: 1.25rem; overflow-wrap: anywhere }

@media (width < 40rem) {
  .best > button { flex: 1 1 100% }
}
