.shaker { display: flex; flex-direction: column; justify-content: space-between; min-height: 11rem; gap: 0.25rem; padding-top: 0.5rem; }
small { color: var(--muted-foreground); line-height: 1.15; text-align: center; }
select { width: 100%; }

/* The handful's words take two lines, and so do the tree's where the shaker is narrow. */
.buttons { display: grid; grid-template-columns: 1fr min-content; gap: 0.35rem; }
button { min-height: 3.1rem; padding: 0 0.5rem; border-radius: 0.8rem; line-height: 1.15; white-space: normal; }
.primary { font-size: 1.2em; font-weight: 700; }

/* The tape gives way to a long hint, so that the controls don't move while a seed is being shaped. */
.tape { display: flex; flex: auto; align-items: end; gap: 1px; height: 0.6rem; max-height: 1.9rem; }
.tape span { flex: 1; border-radius: 2px 2px 0 0; background: #5b7f8c; }
.tape .playing { background: #fff; }

/* Where the page gives it a long strip, as on a tablet, its controls go side by side. */
@container (width > 50rem) {
  .shaker { display: grid; grid-template-columns: auto minmax(0, 2fr) 10rem minmax(0, 1fr) auto; align-items: center; gap: 0.75rem; min-height: 0; }
  button { padding: 0 0.75rem; }
  .tape { height: 1.9rem; }
}
