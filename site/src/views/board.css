.slots { display: grid; grid-template-columns: repeat(auto-fit, minmax(4.7rem, 1fr)); gap: 0.35rem; margin: 0; padding: 0; border: 0; box-shadow: none; overflow: visible; }
.slots :global([role="tab"]) { display: block; height: auto; margin: 0; padding: 0; border: 0; border-radius: 7px; box-shadow: none; white-space: normal; }
.slots :global([role="tab"]::after) { content: none; }

.slot {
  display: grid;
  align-content: center;
  height: 100%;
  padding: 0.3rem 0.15rem;
  border: 1px solid color-mix(in srgb, var(--brass) 60%, transparent);
  border-radius: 7px;
  color: var(--brass);
  line-height: 1.3;
  text-align: center;
}
.slot small { display: flex; align-items: center; justify-content: center; gap: 0.25rem; color: var(--muted-foreground); font-size: 0.72rem; }
.slot small :global(svg) { width: 0.7rem; height: 0.7rem; }
.slot b { font-size: 0.8rem; }
.left { justify-self: center; margin-top: 0.15rem; padding: 0 0.35rem; border-radius: 1rem; color: var(--muted-foreground); font-size: 0.7rem; white-space: nowrap; }
/* It's neither green nor ticked, which would seem to say that the player's card is the right one. */
.settled .left { background: var(--brass); color: #2b2312; font-weight: 600; }
.slot.unanswered { border-style: dashed; }
.slot.given { border-color: var(--border); color: var(--muted-foreground); }
.slot.given b { font-weight: 400; }
:global([aria-selected="true"]) > .slot { background: #d9b36c24; box-shadow: 0 0 0 1.5px var(--brass); }

.hand { display: grid; gap: 0.5rem; margin: 0; padding: 0; }
h3 { margin: 0; font: italic 400 1.08rem var(--font-heading); letter-spacing: 0; }
.cards { display: grid; grid-template-columns: repeat(auto-fill, minmax(max(9rem, 22%), 1fr)); gap: 0.5rem; }

.habit {
  display: grid;
  place-content: start;
  gap: 0.3rem;
  min-height: 5.6rem;
  padding: 0.65rem 0.75rem;
  border: 1px solid var(--border);
  border-radius: 8px;
  background: #1c2540;
  font-size: 0.82rem;
  line-height: 1.35;
  text-align: left;
  white-space: normal;
  transition: translate 0.15s, background 0.15s;
}
.habit b { display: flex; align-items: center; gap: 0.45rem; color: var(--brass); font: 700 1.02rem var(--font-heading); }
.habit b :global(svg) { flex: none; }
.habit:enabled:hover { border-color: var(--brass); translate: 0 -2px; }
.habit[aria-pressed="true"] { background: #f3e6c6; color: #2b2312; opacity: 1; box-shadow: inset 0 0 0 3px #f3e6c6, inset 0 0 0 4px #b08a3e; }
.habit[aria-pressed="true"] b { color: #2b2312; }
.crossed { border-style: dashed; background: transparent; color: var(--muted-foreground); }
.crossed b { color: inherit; text-decoration: line-through 2px; }
.crossed small { color: var(--mismatch); font-size: 0.76rem; font-weight: 600; }
.crossed[aria-pressed="true"] small { color: #a3261d; }

.tip { margin: 0; padding: 0; border: 0; color: var(--muted-foreground); font-size: 0.82rem; }
summary { width: fit-content; min-height: 0; margin: 0; padding: 0; font-weight: 400; }
details[open] { color: var(--foreground); }
