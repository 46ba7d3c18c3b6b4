.toolbar { display: flex; flex-wrap: wrap; align-items: center; gap: 0.4rem 1rem; padding-inline-start: 22px; }
.additions { display: flex; flex-wrap: wrap; align-items: center; gap: 0.25rem; }
.additions > span { margin-inline-end: 0.15rem; color: var(--muted-foreground); font-size: 0.85rem; }
.additions [aria-pressed="true"] { background: var(--primary); color: var(--primary-foreground); }
.water-switch { margin-inline: auto 10px; font-size: 0.85rem; }

/* The switch keeps to the first row, and it's the additions that wrap if there are many. */
@media (width >= 56rem) {
  .toolbar { flex-wrap: nowrap; align-items: start; }
  .toolbar > * { min-height: 2.25rem; }
  .toolbar > :not(.additions) { flex: none; }
  .water-switch { align-content: center; }
}

@media (width < 44rem), (56rem <= width < 84rem) {
  .additions button :global(svg) { display: none; }
}

.status-line { display: flex; align-items: center; gap: 0.5rem; min-height: 2.25rem; padding-inline: 28px 10px; }
.status-line p { flex: 1; max-width: none; margin: 0; }
.status-line p:not(.danger) { color: var(--muted-foreground); }
.status-line strong { color: var(--foreground); }

@media (width < 44rem) {
  .toolbar, .status-line { padding-inline: 0; }
  .water-switch { margin-inline: 0; }
  .status-line { flex-wrap: wrap; }
  .status-line p { flex-basis: 100%; }
}
