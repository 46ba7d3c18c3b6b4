.viewport { overflow-x: auto; }

/* A deep room never runs far off the screen. */
.plan-sheet {
  position: relative;
  box-sizing: content-box;
  max-width: calc(min(72px, max(34px, 68vh / var(--rows))) * var(--columns));
  margin-inline: auto;
  padding: 28px 10px 10px 28px;
}

/* On a phone, this makes a square big enough for a finger. */
.enlarged { min-width: calc(var(--columns) * 42px); }
.enlarge { justify-self: start; }

.measure {
  position: absolute;
  display: flex;
  align-items: center;
  gap: 0.5rem;
  color: var(--muted-foreground);
  font-size: 0.72rem;
  line-height: 14px;
}
.measure::before, .measure::after { content: ""; flex: 1; border-block-start: 1px solid var(--outline); }
.across { inset: 0 10px auto 28px; }
.down { inset: 28px auto 10px 0; writing-mode: vertical-rl; rotate: 180deg; }

#surface { position: relative; outline-offset: 8px; user-select: none; }
.drawing-tool { cursor: crosshair; touch-action: none; }
.overlay { position: absolute; inset: 0; width: 100%; overflow: visible; pointer-events: none; }

.handle {
  position: absolute;
  min-width: 0;
  min-height: 0;
  padding: 0;
  border-radius: 5px;
  background: none;
  cursor: grab;
  touch-action: none;
}
.handle:hover { box-shadow: 0 0 0 2px var(--outline); }
.handle[aria-pressed="true"] { z-index: 1; box-shadow: 0 0 0 3px var(--ink); }

.ghost-piece { opacity: 0.75; }
.ghost-piece > rect { fill: none; stroke: var(--primary); stroke-width: 3; }
.refused > rect { fill: var(--destructive); fill-opacity: 0.3; stroke: var(--destructive); }

.aim-line { stroke: var(--primary); stroke-width: 14; stroke-linecap: round; opacity: 0.45; }
.aim-point { fill: var(--primary); }
.aim-square { fill: var(--water); opacity: 0.25; }

@media print {
  .viewport { overflow: visible; }
  .plan-sheet { min-width: 0; max-width: calc(115mm / var(--rows) * var(--columns)); }
  #surface { outline: none; }
  .handle { display: none; }
}
