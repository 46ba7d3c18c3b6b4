@import "stet/look";

@palette { color: #0b7a75; gray: warm }

:root {
  --used: light-dark(#d1431f, #ff8a66);
  --clean: light-dark(#0a8578, #3fd0bd);
  --visitors: light-dark(#6748c9, #b7a3ff);
  --water: light-dark(#1f7fd6, #66b8ff);
  --conflict: light-dark(#ffc933, #c99700);
  --conflict-solid: #ffc21a;
  --on-conflict: #2b2100;

  --ink: light-dark(#2b3138, #e3e1dc);
  --floor: light-dark(#fffefb, #1c1f22);
  --grid: light-dark(#ebe7de, #2b2f33);
  --furniture: light-dark(#eceae4, #33373c);
  --outline: light-dark(#a5a39b, #70757b);
  --upholstery: light-dark(#54707f, #93b1c1);
  --wood: light-dark(#efe0c6, #4d4334);

  /* The colors carry meaning, so they have to reach the paper. */
  print-color-adjust: exact;
}

.used { --flow: var(--used); }
.clean { --flow: var(--clean); }
.visitors { --flow: var(--visitors); }


@page { size: A4 landscape; margin: 10mm; }

@media print {
  :root { color-scheme: light; --font-size: 11px; --spacing: 3px; font-size: 12px; }
  main.flow > section { margin-block: 0; padding-block: 0; border: none; }
  main.flow > section.notes { margin-block-start: 5mm; }
  .swap-table { break-inside: avoid; }
  .swap-table td { height: auto; padding-block: 3px; }
  /* On paper the arrow that sorts would follow its heading, and push it left of the figures. */
  .swap-table th svg { display: none; }
  .screen-only { display: none !important; }
}
