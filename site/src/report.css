.report { display: flex; flex-direction: column; gap: 0.75rem; min-width: 0; }
.scroller { display: grid; gap: 0.5rem; align-content: start; overflow-y: auto; }
.alert { margin: 0; }
.alert.warning { flex-direction: column; align-items: start; }
.alert button { background: var(--floor); box-shadow: inset 0 0 0 1px var(--outline); }
.alert button:hover { background: var(--furniture); }
.more { display: none; }

.totals { display: flex; justify-content: space-between; gap: 0.75rem; margin: 0; }
.totals dt { color: var(--muted-foreground); font-size: 0.8rem; }
.totals dd { margin: 0; font-size: 1.7rem; font-weight: 650; letter-spacing: -0.02em; }

.findings { margin: 0; padding: 0; list-style: none; }
.findings li {
  display: flex;
  gap: 0.6rem;
  margin: 0;
  padding: 0.5rem 0.25rem;
  border-top: 1px solid var(--border);
  break-inside: avoid;
}
.findings li:hover { background: var(--muted); }
.findings li > div { flex: 1; }
.findings strong { font-weight: 600; }
.findings small { display: block; color: var(--muted-foreground); }
.length { font-weight: 600; font-variant-numeric: tabular-nums; white-space: nowrap; }

.letter {
  flex: none;
  width: 1.4rem;
  height: 1.4rem;
  border-radius: 50%;
  background: var(--conflict-solid);
  color: var(--on-conflict);
  font-size: 0.78rem;
  font-weight: 700;
  line-height: 1.4rem;
  text-align: center;
}
.letter.turning { background: var(--ink); color: var(--floor); }

.legend { display: flex; flex-wrap: wrap; align-items: center; gap: 0.25rem; }
.key { display: flex; align-items: center; gap: 0.4rem; padding-inline: 0.6rem; font-size: 0.85rem; color: var(--muted-foreground); }
.swatch { width: 1.3rem; height: 4px; border-radius: 2px; background: var(--flow); }
.patch { width: 1.4rem; height: 0.9rem; border-radius: 1rem; background: var(--conflict); opacity: 0.6; }
.ring { width: 0.95rem; height: 0.95rem; border: 1.5px dashed var(--ink); border-radius: 50%; }
.pipe { width: 0.9rem; height: 0.9rem; border: 1.5px dashed var(--water); }

/* Beside the plan, a long list scrolls, so that the page doesn't jump about during a drag. */
@media screen and (width >= 68rem) {
  .report { contain: size; min-height: 30rem; }

  /* A shadow lies along the bottom edge, until the end of the list comes up and covers it. */
  .scroller {
    container-type: scroll-state;
    background:
      linear-gradient(var(--background), var(--background)) bottom / 100% 1rem no-repeat local,
      linear-gradient(transparent, var(--outline)) bottom / 100% 0.6rem no-repeat;
  }

  /* A browser that can tell that there's more says so too, in a label that takes no room. */
  @container scroll-state(scrollable: bottom) {
    .more {
      position: sticky;
      bottom: 0;
      display: flex;
      align-items: end;
      justify-content: center;
      height: 0;
      margin: -0.5rem 0 0;
      pointer-events: none;
    }
    .more span {
      display: flex;
      align-items: center;
      gap: 0.25rem;
      margin-bottom: 0.4rem;
      padding: 0.15rem 0.7rem;
      border-radius: 1rem;
      background: var(--ink);
      color: var(--floor);
      font-size: 0.8rem;
    }
  }
}
