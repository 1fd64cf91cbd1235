.transport { display: flex; align-items: center; gap: 0.4rem 0.75rem; }
.run { min-width: 7rem; }
.steps { display: flex; }
input { flex: 1; min-width: 4rem; width: 4rem; }

.commentary { display: flex; gap: 0.6rem; margin: 0; color: var(--muted-foreground); }
.commentary strong { flex: none; min-width: 3.6rem; color: var(--foreground); font-variant-numeric: tabular-nums; }
