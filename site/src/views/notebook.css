/* It takes the room that the scoreboard had, however many rows it has. */
.notebook { grid-template-rows: auto minmax(0, 1fr); padding-top: 0.3rem; contain: size; }
.star { color: var(--primary); font-weight: 700; }
.design { display: grid; grid-template-columns: 2.4rem auto; justify-content: start; align-items: center; gap: 0.2rem; }
.design small { display: block; color: var(--muted-foreground); font-size: 0.85em; }
.paint { display: flex; flex-wrap: wrap; gap: 0 0.3rem; }
