:global(.reply) .witnesses { margin: 0.7rem 0; padding: 0; list-style: none; }
.witnesses b { color: var(--guest); }
:global(.reply) .key { flex-wrap: wrap; justify-content: center; gap: 0 0.9rem; margin: 0.3rem 0 0.7rem; font-size: 0.78rem; }
:global(.reply) .alert { margin-top: 0.7rem; }
.finding { color: var(--mismatch); }
