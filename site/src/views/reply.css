.reply .stamp {
  width: fit-content;
  margin: 0.4rem auto 1.1rem;
  padding: 0.15rem 1rem;
  border: 4px double;
  border-radius: 6px;
  font: 700 1.7rem var(--font-heading);
  letter-spacing: 0.12em;
  text-transform: uppercase;
  rotate: -3deg;
}
.rejected { color: var(--mismatch); }
.solved { color: var(--match); }

@media (prefers-reduced-motion: no-preference) {
  .stamp { animation: stamp 0.35s cubic-bezier(0.5, 0, 1, 1); }
}

@keyframes stamp {
  from { scale: 1.6; opacity: 0; }
}
