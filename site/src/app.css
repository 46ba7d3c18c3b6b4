main.flow { max-width: 92rem; }

.workspace { display: grid; grid-template-columns: minmax(0, 1fr) 21rem; gap: 1.75rem; }
.board { display: grid; gap: 0.6rem; align-content: start; }
.under-plan { display: flex; flex-wrap: wrap; justify-content: space-between; gap: 0.5rem; padding-inline: 18px 10px; }

@media screen and (width < 68rem) {
  .workspace { grid-template-columns: minmax(0, 1fr); }
}
