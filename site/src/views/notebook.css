ol { display: grid; grid-template-columns: repeat(auto-fill, minmax(min(12rem, 45%), 1fr)); gap: 0.6rem; margin: 0; padding: 0; list-style: none; }
ol:empty { display: none; }
li { margin: 0; }

li button {
  display: flex;
  flex-wrap: wrap;
  place-content: start space-between;
  gap: 0.25rem 0.5rem;
  width: 100%;
  height: 100%;
  padding: 0.55rem 0.65rem;
  border: 1px solid var(--border);
  border-radius: 8px;
  background: var(--background);
  font-size: 0.78rem;
}
li button:hover, li button[aria-current="true"] { border-color: var(--brass); }
b { font: 700 0.98rem var(--font-heading); }

.yield { color: var(--muted-foreground); }
.fit { display: flex; align-items: center; gap: 0.25rem; }
.match { color: var(--match); }
.mismatch { color: var(--mismatch); }
.difference { flex-basis: 100%; text-align: left; white-space: normal; }
