.scoreboard { align-content: space-between; gap: 0.2rem; padding-top: 0.5rem; }
.best { color: var(--primary); }
.best::before { content: "★ "; }
.ledger { color: var(--muted-foreground); font-size: 0.85em; }
