/* The outer wall lies just outside the view box, so that the box is exactly the floor. */
.drawing { display: block; width: 100%; overflow: visible; user-select: none; }

.ground { fill: var(--floor); }
.grid-line { stroke: var(--grid); }
.wall { fill: none; stroke: var(--ink); stroke-width: 8; }
.partition { stroke: var(--ink); stroke-width: 6; stroke-linecap: round; }
.doorway { stroke: var(--floor); stroke-width: 18; }

.plumbing rect { fill: none; stroke: var(--water); stroke-width: 2; stroke-dasharray: 4 3; }
.plumbing path { fill: var(--water); }

.pin { fill: var(--ink); stroke: var(--floor); stroke-width: 3; stroke-linejoin: round; paint-order: stroke; }

.line { fill: none; stroke: var(--flow); stroke-width: 4; stroke-linecap: round; }
.arrows { fill: var(--flow); }
.stop { fill: var(--floor); stroke: var(--flow); stroke-width: 3; }
.visitors .line { stroke-width: 2.5; }

.band { opacity: 0.45; }
.stretch { stroke: var(--conflict); stroke-width: 48; stroke-linecap: round; }
.crossing { fill: var(--conflict); }
.turn { fill: none; stroke: var(--ink); stroke-width: 2.5; stroke-dasharray: 5 4; }

.letter circle { fill: var(--conflict-solid); stroke: var(--floor); stroke-width: 2; }
.letter text { fill: var(--on-conflict); font-size: 14px; font-weight: 700; text-anchor: middle; }
.turning circle { fill: var(--ink); }
.turning text { fill: var(--floor); }

.thumbnail .line { stroke-width: 6; }
.thumbnail .visitors .line { stroke-width: 4; }
.thumbnail .plumbing path { display: none; }

/* Paper shows every route alike, whatever was picked out on the screen. */
@media screen {
  .lane, .band { transition: opacity 0.15s; }
  .faded { opacity: 0.1; }
  .band.lit { opacity: 1; }
  .lit .turn { stroke-width: 5; }
}
