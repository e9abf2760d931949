.notice { display: flex; align-items: center; gap: .5rem }
.notice > span { flex: 1 }
.notice :global(button) { pointer-events: auto }
