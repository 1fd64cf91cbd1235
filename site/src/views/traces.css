polyline {
  fill: none;
  stroke: var(--car);
  stroke-width: var(--trace-width, 2.5px);
  stroke-linecap: round;
  stroke-linejoin: round;
}

.stop { fill: var(--car); stroke: var(--card); stroke-width: 1.5; }

/* A theory is a broad band, which the real line stays inside for as long as the theory is right. */
.theory polyline { stroke-width: calc(var(--trace-width, 2.5px) * 4.6); opacity: 0.26; }
.theory .stop { r: 8.5px; fill: none; stroke: var(--car); opacity: 0.75; }
