.benefit {
  display: grid;
  flex: none;
  place-content: center;
  width: 2.5rem;
  height: 2rem;
  border-radius: var(--radius);
  background: var(--secondary);
  text-align: center;
  font-variant-numeric: tabular-nums;
}
.benefit small { color: inherit }
.helps { background: var(--success-soft); color: var(--success) }
.harms { background: var(--destructive-soft); color: var(--destructive) }
.large { width: 4.5rem; height: 4.5rem }
.large b { font-size: 1.875rem; line-height: 1 }

.facts { display: flex; flex-wrap: wrap; align-items: center; gap: 0 .5rem }
.drive { display: flex; align-items: center; gap: .375rem; margin: 0 }
.drive :global(svg) { flex: none; width: 1em; height: 1em }
.drive b { font-weight: 500 }
.plan .drive { font-size: .8125rem }

.effects { display: grid; gap: .125rem; margin: 0 }
.effects dt { display: inline; margin-inline-end: .5rem; font-size: inherit; font-weight: 600 }
.effects dd { display: inline; margin: 0 }
.awaited { margin: 0 }

.plan {
  display: flex;
  align-items: center;
  gap: .75rem;
  padding: .5rem 1rem;
  border-top: 1px solid var(--border);
}
.plan > div { display: grid; flex: 1; min-width: 0; overflow-wrap: anywhere }
