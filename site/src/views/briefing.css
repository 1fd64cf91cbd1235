header { display: flex; flex-wrap: wrap; align-items: center; justify-content: space-between; gap: 0.4rem 2rem; }
hgroup { display: flex; flex: 1 1 20rem; flex-wrap: wrap; align-items: baseline; gap: 0 1rem; margin: 0; }
h1 { margin: 0; font-size: 1.8rem; letter-spacing: 0; }
p { margin: 0; color: var(--muted-foreground); }
hgroup p { font: italic 1.02rem var(--font-heading); }

.suspects { min-width: 17rem; font-size: 0.85rem; }
.suspects b { color: var(--brass); font: 700 1.35rem var(--font-heading); }
.bar { height: 5px; overflow: hidden; border-radius: 3px; background: var(--border); }
.bar div { height: 100%; background: var(--brass); transition: width 0.8s; }
