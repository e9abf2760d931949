.tiles {
  display: grid;
  grid-template-columns: repeat(auto-fill, minmax(9.25rem, 1fr));
  gap: .5rem;
  margin: 0;
  padding: 0;
  list-style: none;
}

.tile {
  display: grid;
  align-content: start;
  gap: .125rem;
  min-height: 3.75rem;
  padding: .5rem .625rem;
  border-inline-start: 4px solid var(--mark);
  border-radius: var(--radius);
  background: var(--fill);
  color: var(--ink);
  overflow-wrap: anywhere;
}
.tile small { color: inherit; opacity: .9 }
.call-signs { display: flex; flex-wrap: wrap; column-gap: .25em }
.call-signs > :not(:last-child)::after { content: "," }
.coming { display: flex; gap: .25rem }
.coming :global(svg) { flex: none; width: 1em; height: 1lh }
.overdue { font-weight: 600 }
.when { display: inline-block }
