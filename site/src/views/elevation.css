svg {
  display: block;
  width: 100cqw;
  height: 100cqh;
  background: linear-gradient(#1f2a4a, #4b4468 45%, #b9707a 80%, #eba573);
}

.sun { fill: #ffe2b0; opacity: 0.13 }
.ground { fill: #2a1a1d }

.stonework { stroke: #43200f; stroke-linejoin: round }
.carving { fill: none; stroke-opacity: 0.5 }
.fresh { fill: none; stroke: #5ff5e6; stroke-linecap: round }
.lit { stop-color: var(--stone) }
.shaded { stop-color: color-mix(in oklab, var(--stone) 70%, #5a2330) }

.spire.generation-0 { fill: url(#stone-0) }
.spire.generation-1 { fill: url(#stone-1) }
.spire.generation-2 { fill: url(#stone-2) }
.spire.generation-3 { fill: url(#stone-3) }
.spire.generation-4 { fill: url(#stone-4) }

.penwork { fill: none; stroke: #1f1a17; stroke-linejoin: round }

svg.ink { background: #fffdf7 }
.ink :is(.sun, .ground) { display: none }
.ink .stonework .spire { fill: #fffdf7; stroke: #1f1a17 }
.ink .carving { stroke-opacity: 1 }
.ink .fresh { stroke: #0099a8 }

/* A printout is a line drawing, whichever finish is on the screen. */
@media print {
  #elevation { background: none }
  .sun, .ground { display: none }
  #elevation .spire { fill: white; stroke: black }
  .carving { stroke-opacity: 1 }
}
