.score, .tally, .help-taken { text-align: center; }
.score { font-size: 2rem; line-height: 1; }

:global(.reply) dl { margin-top: 0.9rem; display: grid; grid-template-columns: 1fr; gap: 0; }
dl div { display: flex; align-items: center; justify-content: space-between; padding: 0.35rem 0; border-top: 1px solid var(--border); color: var(--muted-foreground); }
dt, dd { margin: 0; padding: 0; font-weight: 400; }
dd { display: flex; align-items: center; gap: 0.45rem; }
.uncovered dd { color: var(--brass); font-weight: 600; }
