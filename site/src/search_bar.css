.search-bar { display: flex; flex-wrap: wrap; align-items: center; justify-content: end; gap: 0.5rem 0.75rem; }
p { max-width: none; margin: 0; }
.progress { display: flex; align-items: center; gap: 0.5rem; font-variant-numeric: tabular-nums; white-space: nowrap; }
progress { width: 9rem; }

/* Both labels fit, so the button doesn't move from under the pointer. */
button { min-width: 12.5rem; }
