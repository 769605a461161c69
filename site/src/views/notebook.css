/* It takes the room that the scoreboard had, however many rows it has. */
.notebook { display: grid; grid-template: auto minmax(0, 1fr) / minmax(0, 1fr); padding-top: 0.3rem; container-type: size; font-variant-numeric: tabular-nums; }
header { display: flex; align-items: baseline; justify-content: space-between; gap: 0.5rem; }
h2 { margin: 0; font-size: 1.1em; }
small { color: var(--muted-foreground); font-size: 0.85em; }
.star { color: var(--primary); font-weight: 700; }
.design { display: grid; grid-template-columns: 2.4rem auto; justify-content: start; align-items: center; gap: 0.2rem; }
.design small { display: block; }
.paint { display: flex; flex-wrap: wrap; gap: 0 0.3rem; }
button { min-height: 1.7rem; padding: 0 0.5rem; vertical-align: middle; font-size: 0.9em; line-height: 1; }

/* The type shrinks if it has to, since a touch screen's is larger. */
.notebook :global(table) { width: 100%; min-width: 0; table-layout: auto; font-size: min(0.87em, 2.25cqi); line-height: 1.1; }
.notebook :global(:is(th, td)) { width: auto; min-width: 0; max-width: none; height: 1.4rem; padding: 0 0.15rem; font-size: inherit; white-space: nowrap; vertical-align: middle; }
.notebook :global(tbody :is(th, td)) { height: 2rem; }

/* The chosen recording's heading stands out, since the rows are in its order. */
.morning :global(thead th:nth-child(3)), .noon :global(thead th:nth-child(4)), .evening :global(thead th:nth-child(5)) { color: var(--foreground); text-decoration: underline; }

@container (width < 42rem) {
  button { width: 2.6rem; padding: 0; white-space: normal; }
}

/* On a phone a row has two lines: the seed, its paint and its button, and then its six figures. */
@container (width < 32.5rem) {
  header small { font-size: 0.75rem; }
  .notebook :global(:is(table, thead, tbody)) { display: block; }
  .notebook :global(table) { font-size: min(0.87em, 3.7cqi); }
  .notebook :global(thead) { position: sticky; top: 0; z-index: 1; }
  .notebook :global(tr) { display: grid; grid-template-columns: repeat(4, minmax(0, 8fr)) minmax(0, 6fr) minmax(0, 7fr); border-bottom: 1px solid var(--border); }
  .notebook :global(tr > :is(th, td)) { align-content: center; height: auto; padding: 0.15rem 0.1rem; border: 0; box-shadow: none; }
  .notebook :global(tr > :is(:nth-child(-n + 2), :last-child)) { grid-area: 1 / auto / auto / span 2; }
  .notebook :global(thead tr > :is(:nth-child(-n + 2), :last-child)) { display: none; }
  button { width: auto; padding: 0 0.6rem; }
}
