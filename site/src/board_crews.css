.crews {
  margin: 0;
  padding: 0;
  border: 1px solid var(--border);
  border-radius: var(--radius);
  background: var(--card);
  list-style: none;
}

.crew { display: flex; align-items: center; gap: .5rem; padding: .5rem .375rem .5rem .75rem }
.crew + .crew { border-top: 1px solid var(--border) }
.crew > div { flex: 1; min-width: 0; margin-inline-start: .25rem; overflow-wrap: anywhere }
.crew strong { margin-inline-end: .5rem }
.crew :global(time) {
  display: inline-block;
  font-size: .8125rem;
  color: var(--muted-foreground);
  white-space: nowrap;
}

.symbol {
  display: grid;
  flex: none;
  place-items: center;
  width: 2.25rem;
  height: 2.25rem;
  border-radius: 50%;
  background: var(--tone-soft);
  color: var(--tone);
}
.standing { margin: 0; color: var(--tone) }
.due { margin: 0; font-size: .8125rem }
.empty-posts { font-size: .875rem }
