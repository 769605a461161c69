.scoreboard { display: grid; grid-template-columns: minmax(0, 1fr); align-content: space-between; gap: 0.2rem; padding-top: 0.5rem; container-type: inline-size; font-variant-numeric: tabular-nums; }
header { display: flex; flex-wrap: wrap; align-items: baseline; justify-content: space-between; gap: 0 0.5rem; }
h2 { margin: 0; font-size: 1.1em; }
small { color: var(--muted-foreground); font-size: 0.85em; }
.best { color: var(--primary); }
.best::before { content: "★ "; }

/* The columns keep still as the numbers grow, until a figure would otherwise be cut short. The type
   is small enough for a whole day's figures, which run into millions. */
.scoreboard :global(table) { width: 100%; min-width: 0; table-layout: auto; font-size: min(0.93em, 2.3cqi); }
.scoreboard :global(:is(th, td)) { height: 1.65rem; padding: 0 0.2rem; font-size: inherit; white-space: nowrap; }
.scoreboard :global(th) { width: 10.28%; }
.scoreboard :global(th:nth-child(-n + 2)) { width: 14%; }
.scoreboard :global(th button) { min-height: 0; padding-block: 0; gap: 0; }

/* There's no room for an arrow, so the column that's sorted is underlined. */
.scoreboard :global(th button svg) { display: none; }
.scoreboard :global(th[aria-sort$="scending"] button) { text-decoration: underline; }

/* On a phone a row has two lines, and so do the headings. The first has the seed, its points and its
   distances. The second is dimmer, and counts where its seeds are. */
@container (width < 32.5rem) {
  .scoreboard :global(:is(table, thead, tbody)) { display: block; }
  .scoreboard :global(table) { font-size: min(0.93em, 4cqi); }
  .scoreboard :global(tr) { display: grid; grid-template-columns: repeat(5, minmax(0, 1fr)); padding-block: 0.15rem; border-bottom: 1px solid var(--border); }
  .scoreboard :global(tr > :is(th, td):nth-child(n)) { grid-row: 1; width: auto; height: auto; padding: 0.1rem; border: 0; box-shadow: none; color: var(--foreground); }
  .scoreboard :global(tr > :nth-child(2)) { grid-column: span 2; }
  .scoreboard :global(tr > :is(th, td):nth-child(n + 3):nth-child(-n + 7)) { grid-row: 2; color: var(--muted-foreground); }
}
