.notes { break-inside: avoid; font-size: 0.9rem; }
dl { display: grid; grid-template-columns: repeat(auto-fit, minmax(14rem, 1fr)); gap: 1rem 1.75rem; }
dt { color: var(--foreground); font-size: inherit; font-weight: 600; }
dd { margin: 0.2rem 0 0; color: var(--muted-foreground); }

@media print {
  dl { grid-template-columns: repeat(4, 1fr); }
}
