main.flow { max-width: 92rem; }

.workspace { display: grid; grid-template-columns: minmax(0, 1fr) 21rem; gap: 1.75rem; }
.board { display: grid; gap: 0.6rem; align-content: start; }
.under-plan { display: flex; flex-wrap: wrap; justify-content: space-between; gap: 0.5rem; padding-inline: 18px 10px; }

@media screen and (width < 68rem) {
  .workspace { grid-template-columns: minmax(0, 1fr); }
}

@media screen and (width < 44rem) {
  .actions { flex-wrap: wrap; gap: 0.25rem; }
  .under-plan { padding-inline: 0; }
}

@media print {
  main.flow { padding-block: 0; }
  .workspace { grid-template-columns: minmax(0, 1fr) 23rem; gap: 1rem; }
}
