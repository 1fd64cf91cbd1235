header { display: flex; flex-wrap: wrap; align-items: center; gap: 0.5rem 0.4rem; padding: 0.6rem 0 0.75rem; border-bottom: 3px double #d9b36c55; }

.brand { display: flex; align-items: center; gap: 0.6rem; margin: 0 auto 0 0; color: var(--brass); font: 700 1.15rem var(--font-heading); letter-spacing: 0.03em; }
.brand svg { width: 1.1rem; height: 1.35rem; }
.brand path { fill: var(--car); }

nav { display: flex; gap: 0.45rem; margin-right: 0.6rem; }

a {
  position: relative;
  display: grid;
  place-items: center;
  width: 2rem;
  height: 2rem;
  padding: 0;
  border: 1px solid #d9b36c88;
  border-radius: 50%;
  background: radial-gradient(#1c2540, #10172b);
  color: var(--brass);
  font: 700 0.95rem var(--font-heading);
  text-decoration: none;
}
a:hover { border-color: var(--brass); }
a.solved { background: radial-gradient(#fff0c8, var(--brass)); color: #2b2312; }
a[aria-current] { box-shadow: 0 0 0 2px var(--background), 0 0 0 3.5px var(--brass), 0 0 14px var(--brass); }
.score { position: absolute; top: calc(100% + 2px); display: flex; font-size: 0.5rem; }

@media (width < 60rem) {
  .brand { font-size: 1.02rem; letter-spacing: 0; }
  nav { order: 1; flex: 1 0 100%; justify-content: center; margin: 0; }
}
