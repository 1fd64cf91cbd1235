.token, .newcomer { fill: var(--guest); }
.token line { stroke: var(--guest); stroke-width: 1.5; opacity: 0.8; pointer-events: none; }
.disc { stroke: var(--card); }
text { fill: #0a1020; font-size: 12px; font-weight: 700; text-anchor: middle; }

/* A finger drags these, and scrolls anywhere else. Chromium ignores touch-action on what's inline. */
.handle { display: block; cursor: grab; touch-action: none; }
.tokens:hover .aimed { filter: drop-shadow(0 0 4px var(--guest)); }
.reach { fill: transparent; }

.newcomer, .option { pointer-events: none; }
.ghostly { opacity: 0.3; }
.option { fill: none; stroke: var(--guest); stroke-dasharray: 2 2; }
