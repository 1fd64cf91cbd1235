.tower { display: block; width: 100%; }
text { text-anchor: middle; }

.wall { fill: var(--wall, #1c2540); stroke: var(--trim, var(--brass)); stroke-width: 1.2; }
.trim { fill: none; stroke: var(--trim, var(--brass)); stroke-width: 1.5; stroke-linecap: round; }
.slab { fill: var(--trim, var(--brass)); opacity: 0.55; }
.lamplight { fill: var(--lamplight, #ffe2a80d); }
.floor-number { fill: var(--trim, var(--brass)); font: 600 13px var(--font-heading); }

.shaft { fill: #0a1020d9; stroke: #bfe3ff38; }
.cable { stroke: #bfe3ff40; stroke-dasharray: 3 2; }
.dial { fill: #0a1020; stroke: var(--car); stroke-width: 1.5; }
.dial-number { fill: var(--car); font: 700 14px var(--font-sans); }
.car-name { fill: var(--car); font-size: 12px; font-weight: 600; }

.cabin {
  fill: color-mix(in srgb, var(--car) 14%, #0a1020);
  stroke: var(--car);
  stroke-width: 1.5;
  transition: fill 0.2s, filter 0.2s;
}
.open .cabin {
  fill: color-mix(in srgb, var(--car) 42%, #0a1020);
  filter: drop-shadow(0 0 7px var(--car));
}
.fittings { fill: var(--car); }

.door {
  fill: #d8f0ff1f;
  stroke: var(--car);
  stroke-opacity: 0.25;
  transform-box: fill-box;
  transition: transform calc(var(--tick-time) * 0.4);
}
.door.right { transform-origin: right; }
.open .door { transform: scaleX(0.1); }

.glides { transition: transform var(--tick-time) linear, opacity var(--tick-time); }

.figure { fill: var(--guest); }
.figure circle, .figure path { stroke: #0a1020; stroke-width: 0.8; }
.figure.absent { opacity: 0; }
.figure.delivered { opacity: 0.8; }
.delivered .destination { display: none; }
.ledge { fill: var(--trim, var(--brass)); }
.initial { fill: #0a1020; font-size: 10px; font-weight: 700; }
.destination { font-size: 10px; font-weight: 700; }
