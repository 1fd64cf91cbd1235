@import "stet/look";

@palette { color: #d9b36c; gray: cool }

:root {
  --font-heading: "Iowan Old Style", "Palatino Linotype", Palatino, Georgia, "Liberation Serif", serif;

  /* The page is always a night scene. The light colors are only for paper. */
  --background: light-dark(#fff, #0c1222);
  --card: light-dark(#fff, #141c31);
  --popover: light-dark(#fff, #141c31);
  --border: #2a3553;
  --brass: #d9b36c;
  --mismatch: #ff7b72;
  --match: #8fe3a8;
  --tick-time: 500ms;
}

/* Each car and each guest has one color, wherever it's drawn. */
.car-amber { --car: #ffb23e; }
.car-jade { --car: #3fd9b0; }
.guest-bea { --guest: #ff9ec4; }
.guest-cal { --guest: #8ec5ff; }
.guest-dot { --guest: #f4f0e6; }
.guest-eli { --guest: #c5a3ff; }
.guest-fay { --guest: #d9ec6b; }
.guest-gus { --guest: #ff9478; }

@media (prefers-reduced-motion: reduce) {
  :root { --tick-time: 0ms; }
}

main { display: grid; grid-template-columns: minmax(0, 1fr); gap: 0.8rem; max-width: 86rem; margin: 0 auto; padding: 0 1.25rem 3rem; }

.workbench { display: grid; grid-template-columns: 22rem minmax(0, 1fr); grid-template-rows: auto 1fr; align-items: start; gap: 1rem; }
.workbench > :first-child { grid-row: span 2; }

.panel {
  display: flex;
  flex-direction: column;
  gap: 0.6rem;
  padding: 0.7rem 0.9rem 0.9rem;
  border: 1px solid var(--border);
  border-radius: 10px;
  background: var(--card);
}
.panel > header { display: flex; flex-wrap: wrap; align-items: center; gap: 0.25rem; }
.panel h2 { margin: 0 auto 0 0; font: 700 1.25rem var(--font-heading); letter-spacing: 0; }
.panel p { margin: 0; }

@media (width < 60rem) {
  main { padding-inline: 0.6rem; }
  .workbench { grid-template-columns: minmax(0, 1fr); }
}
