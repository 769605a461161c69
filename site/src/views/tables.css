/* The scoreboard's table and the notebook's. A column is picked by the class that its view gives it,
   and never by its position. A heading that sorts has that class on its button, hence the :has. */
.table-section { display: grid; grid-template-columns: minmax(0, 1fr); container-type: inline-size; font-variant-numeric: tabular-nums; }
header { display: flex; align-items: baseline; justify-content: space-between; gap: 0 0.5rem; }
h2 { margin: 0; font-size: 1.1em; }
small { color: var(--muted-foreground); font-size: 0.85em; }

/* Left alone, data_table is roomy, and scrolls sideways. These tables have to fit, so each also sizes
   its type to its width. */
.table-section :global(table) { width: 100%; min-width: 0; table-layout: auto; }
.table-section :global(:is(th, td)) { font-size: inherit; white-space: nowrap; }

/* ## The scoreboard
   Its type is small enough for a whole day's figures, which run into millions. */
.scoreboard header { flex-wrap: wrap; }
.scoreboard :global(table) { font-size: min(0.93em, 2.3cqi); }
.scoreboard :global(:is(th, td)) { height: 1.65rem; padding: 0 0.2rem; }

/* The columns keep still as the numbers grow, until a figure would otherwise be cut short. The two
   broad ones take 14% each, and 10.28% is a seventh of the rest, for each of the seven others. */
.scoreboard :global(th) { width: var(--share, 10.28%); }
.scoreboard :global(th:has(> .broad)) { --share: 14%; }

/* There's no room for an arrow, so the column that's sorted is underlined. */
.scoreboard :global(th button) { min-height: 0; padding-block: 0; gap: 0; }
.scoreboard :global(th button svg) { display: none; }
.scoreboard :global(th:is([aria-sort="ascending"], [aria-sort="descending"]) button) { text-decoration: underline; }

/* ## The notebook
   Its columns are as wide as what's in them. Its type shrinks on a touch screen, where it's larger. */
.notebook :global(table) { font-size: min(0.87em, 2.25cqi); line-height: 1.1; }
.notebook :global(:is(th, td)) { width: auto; min-width: 0; max-width: none; height: 1.4rem; padding: 0 0.15rem; vertical-align: middle; }
.notebook :global(td) { height: 2rem; }
.notebook :global(button) { min-height: 1.7rem; padding: 0 0.5rem; vertical-align: middle; font-size: 0.9em; line-height: 1; }

/* The chosen recording's heading stands out, since the rows are in its order. */
.notebook :global(th.chosen) { color: var(--foreground); text-decoration: underline; }

/* Where there's less room, Bring back takes two lines. */
@container (width < 42rem) {
  .notebook :global(button) { width: 2.6rem; padding: 0; white-space: normal; }
}

/* ## On a phone
   Each row folds into two lines, and so do the headings. A column goes on the second line unless it's
   a first-line one. The lines are divided into equal parts, of which each cell takes its --parts. */
@container (width < 32.5rem) {
  .table-section :global(:is(table, thead, tbody)) { display: block; }
  .table-section :global(tr) { display: grid; grid-auto-columns: minmax(0, 1fr); border-bottom: 1px solid var(--border); }
  .table-section :global(:is(th, td)) { grid-row: 2; grid-column: span var(--parts, 1); width: auto; height: auto; border: 0; box-shadow: none; }
  .table-section :global(:is(th, td):is(.first-line, :has(> .first-line))) { grid-row: 1; color: var(--foreground); }

  /* The second line is dimmer, and counts where the seeds are. */
  .scoreboard :global(table) { font-size: min(0.93em, 4cqi); }
  .scoreboard :global(tr) { padding-block: 0.15rem; }
  .scoreboard :global(:is(th, td)) { padding: 0.1rem; color: var(--muted-foreground); }
  .scoreboard :global(:is(.points, th:has(> .points))) { --parts: 2; }

  /* The second line has the figures, which are all that need headings. Points get the most room,
     since a total can have a star. */
  .notebook small { font-size: 0.75rem; }
  .notebook :global(table) { font-size: min(0.87em, 3.7cqi); }
  .notebook :global(thead) { position: sticky; top: 0; z-index: 1; }
  .notebook :global(:is(th, td)) { --parts: 8; align-content: center; padding: 0.15rem 0.1rem; }
  .notebook :global(th.first-line) { display: none; }
  .notebook :global(.usual) { --parts: 6; }
  .notebook :global(.longest) { --parts: 7; }
  .notebook :global(.first-line) { --parts: 16; }
  .notebook :global(.bring-back) { --parts: 13; }
  .notebook :global(button) { width: auto; padding: 0 0.6rem; }
}
