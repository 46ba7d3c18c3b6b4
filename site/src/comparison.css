.alert { max-width: none; }

.heading { display: flex; flex-wrap: wrap; align-items: end; justify-content: space-between; gap: 0.5rem 1.5rem; }

.layouts { display: grid; grid-template-columns: repeat(3, minmax(0, 1fr)); gap: 1rem; }
.layout { display: grid; gap: 0.9rem; align-content: start; padding: 1rem; break-inside: avoid; }

.title { display: flex; align-items: center; gap: 0.5rem; min-height: 2rem; }
.title h3 { margin: 0; font-size: 1rem; }
.title button { margin-inline-start: auto; white-space: nowrap; }

.counter { display: flex; gap: 0.25rem; margin: 0; padding: 0; list-style: none; }
.counter li {
  display: flex;
  flex: auto;
  align-items: center;
  justify-content: center;
  gap: 0.25rem;
  margin: 0;
  padding: 0.3rem 0.2rem;
  border-radius: 5px;
  background: color-mix(in srgb, var(--flow) 12%, transparent);
  font-size: 0.82rem;
}
.counter :global(svg) { flex: none; color: var(--flow); }
.counter .moved { box-shadow: inset 0 0 0 2px var(--flow); font-weight: 650; }

dl { display: grid; gap: 0.3rem; margin: 0; font-variant-numeric: tabular-nums; }
dl > div { display: flex; align-items: baseline; gap: 0.5rem; }
dt { flex: 1; color: var(--muted-foreground); }
dd { margin: 0; }
.change { font-size: 0.85rem; }
.value { min-width: 3.6rem; font-weight: 600; text-align: end; }
.moves { margin: 0; font-weight: 600; }

@media screen and (width < 60rem) {
  .layouts { grid-template-columns: repeat(auto-fill, minmax(min(19rem, 100%), 1fr)); }
}

@media print {
  #swaps { break-before: page; }
  .layout { gap: 0.6rem; padding: 0.7rem; }

  /* A sheet has 190 mm, which a deep floor's drawing shares with the heading and the figures. */
  .layout :global(.drawing) { max-height: 105mm; }

  /* A deep floor mustn't push the table's figures onto a sheet that doesn't have their warning. */
  .alert + .layouts :global(.drawing) { max-height: 58mm; }
}
