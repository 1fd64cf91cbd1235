.transport { display: flex; flex-wrap: wrap; align-items: center; gap: 0.4rem 0.75rem; }
.run { min-width: 7rem; }
.steps { display: flex; }
input { flex: 0 1 14rem; min-width: 4rem; width: 4rem; }

.commentary { flex: 1 1 18rem; display: flex; gap: 0.6rem; margin: 0; color: var(--muted-foreground); }
.commentary strong { flex: none; min-width: 3.6rem; color: var(--foreground); font-variant-numeric: tabular-nums; }
