@import "stet/look";

@palette { color: #d9b36c; gray: cool }

:root {
  --font-heading: "Iowan Old Style", "Palatino Linotype", Palatino, Georgia, "Liberation Serif", serif;
  --background: #0c1222;
  --card: #141c31;
  --popover: #141c31;
  --border: #2a3553;
  --brass: #d9b36c;
  --mismatch: #ff7b72;
  --match: #8fe3a8;
  --tick-time: 500ms;
}

/* Each car and each guest has one color, wherever it's drawn. */
.car-amber { --car: #ffb23e; }
.car-jade { --car: #3fd9b0; }
.guest-bea { --guest: #ff9ec4; }
.guest-cal { --guest: #8ec5ff; }
.guest-dot { --guest: #f4f0e6; }
.guest-eli { --guest: #c5a3ff; }
.guest-fay { --guest: #d9ec6b; }
.guest-gus { --guest: #ff9478; }

@media (prefers-reduced-motion: reduce) {
  :root { --tick-time: 0ms; }
}
