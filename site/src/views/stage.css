.stage {
  display: grid;
  grid-template: "real theory chart" "controls controls remarks" / 244px 244px minmax(0, 1fr);
  gap: 0.5rem 1rem;
}

figure { margin: 0; min-width: 0; }
#real { grid-area: real; scroll-margin-block: 0.25rem; }
.chart { grid-area: chart; }
.controls { grid-area: controls; align-self: start; padding-top: 0.3rem; }
.remarks { grid-area: remarks; min-height: 2.7rem; }

figcaption {
  height: 1.5rem;
  margin: 0;
  color: var(--brass);
  font-size: 0.72rem;
  font-weight: 600;
  letter-spacing: 0.14em;
  text-align: center;
  text-transform: uppercase;
}

#theory {
  --wall: #10294a;
  --trim: #7fb2e8;
  --lamplight: transparent;
  grid-area: theory;
  position: relative;
}
#theory figcaption { color: var(--trim); }
#theory.parted { --trim: var(--mismatch); --wall: #2c1d30; }

.vacancy {
  position: absolute;
  inset: 42% 10% auto;
  margin: 0;
  padding: 0.8rem;
  border: 1px dashed var(--trim);
  border-radius: 8px;
  background: var(--wall);
  color: #cfe3fa;
  font-size: 0.85rem;
  text-align: center;
}

.chart figcaption { display: flex; justify-content: space-between; }

.comparison { margin: 0; }
.comparison :global(svg) { display: inline; margin-right: 0.3rem; vertical-align: -0.15em; }
.mismatch { display: inline; color: var(--mismatch); font-weight: 600; }
.match { color: var(--match); }

/* The welcome fills the timeline's empty end if there's room, and otherwise goes below the stage. */
.welcome { grid-column: 1 / -1; padding: 0.9rem 1rem; border: 1px solid #d9b36c66; border-radius: 10px; background: var(--background); }
.welcome h2 { margin: 0; font: italic 400 1.2rem var(--font-heading); }

@media (width >= 76rem) {
  .welcome { z-index: 1; grid-area: chart; place-self: center end; width: min(21rem, 100% - 420px); margin-right: 1.1rem; }
  .welcome.under-way { display: none; }
}

/* In a narrow window the towers share a row, and shrink if they must. The timeline scrolls. */
@media (width < 60rem) {
  .stage {
    grid-template: "real theory" "controls controls" "remarks remarks" "chart chart" / minmax(0, 1fr) minmax(0, 1fr);
    gap: 0.6rem;
  }

  /* There's room for four lines, so that the timeline keeps still as the remarks come and go. */
  .remarks { min-height: 4lh; scroll-margin-bottom: 2lh; }
  figure:not(.chart) { width: 100%; max-width: 244px; justify-self: center; }
}

/* In a short window, such as a phone held sideways, the towers are no taller than the screen, and
   what's said of them goes beside them. A tower is 244 wide and 402 high. */
@media (30rem <= width < 60rem) and (height < 37rem), (60rem <= width < 72rem) and (height < 34rem), (width >= 72rem) and (height < 32rem) {
  .stage {
    --tower-width: min(244px, 29vw, (100svh - 2.25rem) * 244 / 402);
    grid-template: "real theory remarks" 1fr "real theory controls" "chart chart chart" / var(--tower-width) var(--tower-width) minmax(0, 1fr);
    gap: 0.6rem;
  }

  .remarks { margin-top: 1.5rem; scroll-margin-bottom: 0; }
  .controls :global(.transport), .remarks :global(.commentary) { flex-wrap: wrap; row-gap: 0; }
}
