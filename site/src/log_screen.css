.latest {
  display: grid;
  grid-template-columns: auto 1fr;
  gap: .375rem .75rem;
  margin: 0;
  padding: 0;
  font-size: .875rem;
  list-style: none;
}
.latest > li {
  display: grid;
  grid-column: span 2;
  grid-template-columns: subgrid;
  margin: 0;
  overflow-wrap: anywhere;
}
time { font-variant-numeric: tabular-nums; white-space: nowrap }
