@import "stet/look";
@palette { color: #f2c14e; gray: warm }

:root { --font-size: 14px; --font-heading: "Iowan Old Style", Palatino, Georgia, serif; }
body { margin: 0; background: #171311; }
main { display: grid; grid-template: minmax(16rem, 1fr) auto / minmax(0, 1fr); height: 100dvh; }

.dock { display: grid; grid-template-columns: minmax(21rem, 29rem) minmax(11rem, 16rem) minmax(33rem, 48rem); justify-content: center; gap: 1.25rem; padding: 0.25rem 1rem 0.75rem; }
.shaking { display: grid; grid-template-columns: minmax(0, 1fr); container-type: inline-size; }
.board { display: grid; grid-template-columns: minmax(0, 1fr); min-height: 13.75rem; }
.swatch { display: inline-block; flex: none; width: 1.1em; height: 0.65em; border-radius: 100% 20%; }

/* On a small screen the forest stays in sight, and the controls scroll under it. */
@media (width < 70.5rem) {
  main { grid-template-rows: 50dvh minmax(0, 1fr); }
  .dock { grid-template-columns: minmax(0, 29rem) minmax(0, 16rem); grid-auto-rows: max-content; overflow-y: auto; }
  .board { grid-column: 1 / -1; }
}

/* A tablet on its side has room for everything, if the shaker is a strip along the bottom. */
@media (58.5rem <= width < 70.5rem) and (height >= 36rem) {
  main { grid-template-rows: minmax(16rem, 1fr) auto; }
  .dock { grid-template-columns: minmax(21rem, 24rem) minmax(33rem, 1fr); row-gap: 0; }
  .shaking { grid-area: 2 / 1 / auto / -1; }
  .board { grid-column: 2; }
}

@media (width < 42rem) {
  .dock { grid-template-columns: minmax(0, 1fr); }

  /* The notebook opens just under its button, where the bench is still in view. */
  .board.open { grid-row: 2; min-height: 12.25rem; margin-top: -1.25rem; }
}
