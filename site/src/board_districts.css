.tiles { display: grid; grid-template-columns: repeat(auto-fill, minmax(9.5rem, 1fr)); gap: .5rem; margin: 0; padding: 0; list-style: none }

.tile {
  display: grid;
  align-content: start;
  gap: .125rem;
  min-height: 4rem;
  padding: .625rem .75rem;
  border-inline-start: 4px solid var(--mark);
  border-radius: var(--radius);
  background: var(--fill);
  color: var(--ink);
  overflow-wrap: anywhere;
}
.tile small { color: inherit; opacity: .9 }
.coming { display: flex; align-items: center; gap: .25rem }
.coming :global(svg) { flex: none; width: 1em; height: 1em }
