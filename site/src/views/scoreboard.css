.scoreboard { display: grid; grid-template-columns: minmax(0, 1fr); align-content: space-between; gap: 0.2rem; padding-top: 0.5rem; font-variant-numeric: tabular-nums; }
header { display: flex; flex-wrap: wrap; align-items: baseline; justify-content: space-between; gap: 0 0.5rem; }
h2 { margin: 0; font-size: 1.1em; }
small { color: var(--muted-foreground); font-size: 0.85em; }
.best { color: var(--primary); }
.best::before { content: "★ "; }

/* The columns keep still as the numbers grow, until a figure would otherwise be cut short. */
.scoreboard :global(table) { width: 100%; min-width: 32rem; table-layout: auto; font-size: 0.93em; }
.scoreboard :global(:is(th, td)) { height: 1.65rem; padding: 0 0.2rem; white-space: nowrap; }
.scoreboard :global(th) { width: 10.28%; }
.scoreboard :global(th:nth-child(-n + 2)) { width: 14%; }
.scoreboard :global(th button) { min-height: 0; padding-block: 0; gap: 0; }

/* There's no room for an arrow, so the column that's sorted is underlined. */
.scoreboard :global(th button svg) { display: none; }
.scoreboard :global(th[aria-sort$="scending"] button) { text-decoration: underline; }
