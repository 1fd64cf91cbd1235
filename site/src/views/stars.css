.stars { display: inline-flex; gap: 0.1em; color: var(--brass); }
.won, .lost { width: 1em; height: 1em; }
.won { fill: currentColor; }
.lost { opacity: 0.35; }
