main.flow { max-width: 92rem; }

.workspace { display: grid; grid-template-columns: minmax(0, 1fr) 21rem; gap: 1.75rem; }
.board { display: grid; gap: 0.6rem; align-content: start; }

@media screen and (width < 68rem) {
  .workspace { grid-template-columns: minmax(0, 1fr); }
}
