.shaping { display: grid; grid-template-columns: minmax(0, 1fr) minmax(5.5rem, 24%); gap: 0.75rem; margin: 0; padding: 0.5rem 0 0; }
.tools { display: grid; grid-template-columns: auto minmax(0, 1fr) 8.4em; align-items: center; gap: 0.1rem 0.5rem; }
input { width: 100%; min-height: 1.5rem; margin: 0; --primary: var(--hue); }
output { font-size: 0.9em; color: var(--muted-foreground); white-space: nowrap; font-variant-numeric: tabular-nums; }

/* There's always room for two lines, so that nothing moves as the words change. */
footer { display: flex; align-items: center; justify-content: space-between; gap: 0.5rem; height: 2.2rem; margin-top: 0.15rem; }
.verdict { margin: 0; font-size: 0.93em; line-height: 1.15; font-variant-numeric: tabular-nums; }
footer button { flex: none; min-height: 1.9rem; padding-inline: 0.6rem; }
