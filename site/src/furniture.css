.body { fill: var(--furniture); stroke: var(--outline); stroke-width: 1.5; }
.detail { fill: none; stroke: var(--outline); stroke-width: 1; }
text { fill: var(--ink); font-size: 12.5px; font-weight: 600; text-anchor: middle; }

/* The icons are 1em wide. */
.glyph { color: var(--ink); font-size: 24px; }

.base { fill: var(--furniture); opacity: 0.55; }
.unit { fill: var(--floor); stroke: var(--outline); stroke-width: 1.5; }
.arm { stroke: var(--outline); stroke-width: 4; stroke-linecap: round; }
.cushion { fill: var(--upholstery); }
.chair-number { fill: var(--floor); font-size: 25px; }

.bench .body, .reception .body { fill: var(--wood); }
.entrance .body { fill: color-mix(in srgb, var(--visitors) 12%, var(--floor)); stroke: none; }

.worktop { --tone: var(--outline); }
.wash, .pack { --tone: var(--used); }
.sterilize, .store { --tone: var(--clean); }
.wash, .pack, .sterilize, .store {
  .body { fill: color-mix(in srgb, var(--tone) 16%, var(--floor)); }
  .glyph { color: var(--tone); }
}
.front { stroke: var(--tone); stroke-width: 5; }
.dry .body { stroke: var(--destructive); stroke-width: 4; stroke-dasharray: 7 4; }
