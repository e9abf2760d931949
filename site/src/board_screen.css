.summary { display: flex; flex-wrap: wrap; align-items: end; justify-content: space-between; gap: .75rem 2rem }

/* There's one piece for each district. */
.strip { display: flex; flex: 0 1 24rem; gap: 2px; height: 1.5rem }
.strip > span { flex: 1; border-radius: 2px; background: var(--mark) }

.board { display: grid; grid-template-columns: minmax(0, 1fr) 24rem; align-items: start; gap: 2rem }
.board > div { --gap: 1.5rem }

@media (width < 56rem) {
  .board { grid-template-columns: minmax(0, 1fr) }
  .strip { flex-grow: 1; height: .75rem }
}
