.sketch { --trace-width: 5px; width: 100%; height: var(--sketch-height, 6.2rem); }
.floor { stroke: var(--border); stroke-width: 2; }
.guest { fill: var(--guest); stroke: var(--guest); stroke-width: 3; }
