polyline {
  fill: none;
  stroke: var(--car);
  stroke-width: var(--trace-width, 2.5px);
  stroke-linecap: round;
  stroke-linejoin: round;
}

.stop { fill: var(--car); stroke: var(--card); stroke-width: 1.5; }
