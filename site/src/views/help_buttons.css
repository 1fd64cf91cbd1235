.help { display: grid; grid-template-columns: repeat(auto-fit, minmax(min(18rem, 100%), 1fr)); gap: 0.5rem; }
.help-kind { display: grid; align-content: start; gap: 0.2rem; }
.help-kind button { justify-content: start; }
.help-kind p { color: var(--muted-foreground); font-size: 0.78rem; line-height: 1.35; }
.price { margin-left: auto; color: var(--brass); font-size: 0.75rem; font-weight: 400; }
