.stakes { display: flex; align-items: center; gap: 0.4rem; margin-right: 0.6rem; color: var(--muted-foreground); }
