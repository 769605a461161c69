.workbench { container-type: inline-size; }
.shaping { display: grid; grid-template-columns: minmax(0, 1fr) minmax(5.5rem, 24%); gap: 0.75rem; margin: 0; padding: 0.5rem 0 0; }
.tools { display: grid; grid-template-columns: auto minmax(0, 1fr) 8.4em; align-items: center; gap: 0.1rem 0.5rem; }
input { width: 100%; min-height: 1.5rem; margin: 0; --primary: var(--hue); }
output { font-size: 0.9em; color: var(--muted-foreground); white-space: nowrap; font-variant-numeric: tabular-nums; }

/* On a narrow bench each value goes under its label, which leaves its slider room for a finger. */
@container (width < 28.5em) {
  .workbench :global([role="tablist"]) { gap: 0.75rem; font-size: min(1em, 4.6cqi); }
  .workbench :global([role="tab"]) { font-size: inherit; }
  .shaping { column-gap: 0.5rem; }
  .tools { grid-template-columns: auto minmax(0, 1fr); grid-auto-flow: dense; row-gap: 0; line-height: 1; }
  label { grid-column: 1; margin-top: 0.1rem; font-size: 0.8125rem; line-height: 1; }
  input { grid-area: span 2 / 2; }
  output { grid-column: 1; width: 9em; font-size: 0.75rem; }
}

/* There's always room for two lines, so that nothing moves as the words change. */
footer { display: flex; align-items: center; justify-content: space-between; gap: 0.5rem; height: 2.2rem; margin-top: 0.15rem; }
.verdict { margin: 0; font-size: 0.93em; line-height: 1.15; font-variant-numeric: tabular-nums; }
footer button { flex: none; min-height: 1.9rem; padding-inline: 0.6rem; }
