#timeline {
  overflow-x: auto;
  border-radius: 10px;
  background: var(--card);
  box-shadow: inset 0 0 0 1px var(--border);
  scrollbar-width: thin;
  user-select: none;
}

svg { display: block; min-width: 100%; max-width: none; }
text { text-anchor: middle; }

.stage-zone { fill: #ffffff09; cursor: crosshair; }
.prompt { fill: var(--muted-foreground); font-size: 12.5px; text-anchor: start; }
.floor-line { stroke: var(--border); }
.peg { fill: #ffffff38; }
.label { fill: var(--muted-foreground); font-size: 11px; }
.label.now { fill: var(--foreground); font-weight: 700; }

.glides { transition: transform var(--tick-time) linear; }
.playhead { fill: var(--brass); stroke: var(--brass); opacity: 0.7; }
.wait { stroke: var(--guest); stroke-width: 2.5; stroke-dasharray: 0 6; stroke-linecap: round; }
.parting { fill: #ff7b7222; stroke: #ff7b7280; stroke-dasharray: 3 3; pointer-events: none; }
