.stepper { display: flex; align-items: center; gap: 0.5rem; }
.stepper span { flex: 1; }
.stepper output { min-width: 3.5rem; font-weight: 600; font-variant-numeric: tabular-nums; text-align: center; }
