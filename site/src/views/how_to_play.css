.how-to-play { width: min(42rem, 100% - 1.5rem); max-width: none; }
h2, h3 { font-family: var(--font-heading); }
h2 { font-size: 1.5rem; outline: none; }
.how-to-play h3 { margin: 1.1rem 0 0.4rem; color: var(--brass); font-size: 1.1rem; }
ul { display: grid; gap: 0.3rem; margin: 0; padding-left: 1.2rem; }
li { margin: 0; }
.how-to-play .inspector { margin-top: 0.6rem; }

.steps { display: grid; gap: 0.45rem; margin: 0.6rem 0 0; padding-left: 1.3rem; }
.steps li::marker, .steps b { color: var(--brass); font-family: var(--font-heading); font-size: 1.08em; font-weight: 700; }
