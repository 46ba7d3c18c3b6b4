.itineraries { display: grid; gap: 0.15rem; padding-inline: 28px 10px; font-size: 0.85rem; }
ol { display: flex; align-items: end; gap: 0 0.5rem; margin: 0; padding: 0; list-style: none; break-inside: avoid; }
li { margin: 0; white-space: nowrap; }
.stage { display: flex; flex: 1 1 auto; align-items: end; gap: 0.5rem; }

/* The distance sits on an arrow that has its route's color. */
.leg {
  position: relative;
  flex: 1 1 2.8rem;
  width: 2.8rem;
  margin-bottom: 0.55rem;
  border-bottom: 2px solid var(--flow);
  color: var(--muted-foreground);
  font-size: 0.75rem;
  line-height: 1.2;
  text-align: center;
}
.leg::after {
  content: "";
  position: absolute;
  inset: auto -2px -5px auto;
  border-block: 4px solid transparent;
  border-left: 7px solid var(--flow);
}

@media screen and (width < 44rem) {
  .itineraries { gap: 0.6rem; padding-inline: 0; }
  ol { flex-wrap: wrap; }
  .stage { flex: none; }
}
