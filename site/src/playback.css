.token { fill: var(--flow); stroke: var(--floor); stroke-width: 2.5; transition: fill 0.3s; }
.figure { fill: var(--floor); }
.tools { stroke: var(--floor); stroke-width: 2.5; stroke-linecap: round; }
