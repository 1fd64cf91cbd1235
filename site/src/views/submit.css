.stakes { display: flex; align-items: center; gap: 0.4rem; margin-right: 0.6rem; color: var(--muted-foreground); }

.reply .stamp {
  width: fit-content;
  margin: 0.4rem auto 1.1rem;
  padding: 0.15rem 1rem;
  border: 4px double;
  border-radius: 6px;
  font: 700 1.7rem var(--font-heading);
  letter-spacing: 0.12em;
  text-transform: uppercase;
  rotate: -3deg;
}
.rejected, .finding { color: var(--mismatch); }
.solved { color: var(--match); }

.reply .witnesses { margin: 0.7rem 0; padding: 0; list-style: none; }
.witnesses b { color: var(--guest); }
.reply .key { flex-wrap: wrap; justify-content: center; gap: 0 0.9rem; margin: 0.3rem 0 0.7rem; font-size: 0.78rem; }
.reply .alert { margin-top: 0.7rem; }

.score, .tally, .aid { text-align: center; }
.score { font-size: 2rem; line-height: 1; }

.reply dl { margin-top: 0.9rem; display: grid; grid-template-columns: 1fr; gap: 0; }
dl div { display: flex; align-items: center; justify-content: space-between; padding: 0.35rem 0; border-top: 1px solid var(--border); color: var(--muted-foreground); }
dt, dd { margin: 0; padding: 0; font-weight: 400; }
dd { display: flex; align-items: center; gap: 0.45rem; }
.uncovered dd { color: var(--brass); font-weight: 600; }

@media (prefers-reduced-motion: no-preference) {
  .stamp { animation: stamp 0.35s cubic-bezier(0.5, 0, 1, 1); }
}

@keyframes stamp {
  from { scale: 1.6; opacity: 0; }
}
