.stage {
  display: grid;
  grid-template: "real theory chart" "controls controls controls" / 236px 236px minmax(0, 1fr);
  gap: 0.5rem 1rem;
}

figure { margin: 0; min-width: 0; }
#real { grid-area: real; }
.chart { grid-area: chart; }
.controls { grid-area: controls; }

figcaption {
  height: 1.5rem;
  margin: 0;
  color: var(--brass);
  font-size: 0.72rem;
  font-weight: 600;
  letter-spacing: 0.14em;
  text-align: center;
  text-transform: uppercase;
}

/* In a narrow window the towers share a row, and shrink if they must. The timeline scrolls. */
@media (width < 60rem) {
  .stage {
    grid-template: "real theory" "controls controls" "chart chart" / repeat(2, minmax(0, 1fr));
    gap: 0.6rem;
  }

  figure:not(.chart) { width: 100%; max-width: 236px; justify-self: center; }
}
