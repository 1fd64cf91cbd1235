.legend { display: flex; gap: 0.9rem; color: var(--muted-foreground); font-weight: 400; letter-spacing: 0; text-transform: none; }
.legend i { display: inline-block; margin-right: 0.35rem; border-radius: 1rem; vertical-align: middle; }
.legend .line { width: 22px; height: 2.5px; background: currentColor; }
.legend .stop { width: 9px; height: 9px; background: currentColor; }
.legend .wait { width: 18px; border-top: 3px dotted; border-radius: 0; }
.legend .band { width: 22px; height: 10px; background: currentColor; opacity: 0.4; }
