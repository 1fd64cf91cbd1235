.offers { display: grid; grid-template-columns: repeat(auto-fit, minmax(min(18rem, 100%), 1fr)); gap: 0.5rem; }
.offer { display: grid; align-content: start; gap: 0.2rem; }
.offer button { justify-content: start; }
.offer p { color: var(--muted-foreground); font-size: 0.78rem; line-height: 1.35; }
.price { margin-left: auto; color: var(--brass); font-size: 0.75rem; font-weight: 400; }
