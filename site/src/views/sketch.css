.sketch { --trace-width: 4px; display: block; width: 100%; height: auto; }
.floor { stroke: var(--border); stroke-width: 2; }
.guest { fill: var(--guest); stroke: var(--guest); stroke-width: 3; }
.mark { fill: #ff7b7233; stroke: var(--mismatch); stroke-width: 2; stroke-dasharray: 7 5; }
.pointer { fill: var(--mismatch); }

text { fill: var(--muted-foreground); font-size: 22px; text-anchor: middle; dominant-baseline: central; }
.marked { fill: var(--mismatch); font-weight: 700; }
