#timeline {
  display: grid;
  grid-template-columns: minmax(max-content, 1fr);
  overflow-x: auto;
  border-radius: 10px;
  background: var(--card);
  box-shadow: inset 0 0 0 1px var(--border);
  scrollbar-width: thin;
  user-select: none;
}

svg { grid-area: 1 / 1; display: block; min-width: 100%; max-width: none; }
text { text-anchor: middle; }

/* It's narrower than the margin, which a crowd at tick 0 overhangs. */
.floor-numbers {
  grid-area: 1 / 1;
  position: sticky;
  left: 0;
  width: 18px;
  border-left: 1px solid var(--border);
  background: linear-gradient(var(--card) 0 0) center / 100% calc(100% - 2px) no-repeat;
  color: var(--muted-foreground);
  font-size: 11px;
}
.floor-numbers div { display: grid; place-items: center; padding-left: 3px; border-top: 1px solid var(--border); }
.floor-numbers div:last-child { box-shadow: 0 1px var(--border); }
.floor-numbers.aiming { pointer-events: none; }

.stage-zone { fill: #ffffff09; cursor: crosshair; }
.prompt { fill: var(--muted-foreground); font-size: 12.5px; text-anchor: start; }
.floor-line { stroke: var(--border); }
.peg { fill: #ffffff38; }
.label { fill: var(--muted-foreground); font-size: 11px; }
.label.now { fill: var(--foreground); font-weight: 700; }

.glides { transition: transform var(--tick-time) linear; }
.playhead { fill: var(--brass); stroke: var(--brass); opacity: 0.7; }
.wait { stroke: var(--guest); stroke-width: 2.5; stroke-dasharray: 0 6; stroke-linecap: round; }
.parting { fill: #ff7b7222; stroke: #ff7b7280; stroke-dasharray: 3 3; pointer-events: none; }
