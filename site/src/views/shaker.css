.shaker { display: grid; align-content: space-between; gap: 0.25rem; padding-top: 0.5rem; }
button { min-height: 3.1rem; border-radius: 0.8rem; font-size: 1.2em; font-weight: 700; }
small { color: var(--muted-foreground); text-align: center; }
select { width: 100%; }
.tape { display: flex; align-items: end; gap: 1px; height: 1.9rem; }
.tape span { flex: 1; border-radius: 2px 2px 0 0; background: #5b7f8c; }
.tape .playing { background: #fff; }
