path { fill: none; stroke-linejoin: round; stroke-linecap: round; vector-effect: non-scaling-stroke }

.grid { stroke: var(--border); opacity: 0.55 }
.ground { stroke: var(--muted-foreground) }
.axis { stroke: var(--muted-foreground); stroke-dasharray: 10 4 1 4 }

.mirror { fill: #c8693c14; stroke: #c8693c66 }
.half { fill: #c8693c33 }
#profile { stroke: var(--foreground); stroke-width: 1.75 }
.bud { fill: color-mix(in srgb, var(--ledge) 7%, transparent); stroke: var(--ledge); stroke-opacity: 0.4 }

.ledge { stroke: var(--ledge); stroke-width: 4 }
.ledge.bare { stroke: var(--narrow-ledge); stroke-dasharray: 0 6 }
.ledge.cramped { stroke: var(--cramped-ledge); stroke-dasharray: 6 3; stroke-linecap: butt }
.fresh { stroke: var(--fresh); stroke-width: 2.5 }
.handle { fill: var(--card); stroke: var(--foreground); stroke-width: 2; cursor: grab }
.handle.picked { fill: var(--fresh) }

text { font-size: min(var(--type-size, 23px), 32px); text-anchor: middle }

.size, text.cramped {
  font-size: min(var(--type-size, 23px), var(--room));
  font-weight: 600;
  dominant-baseline: central;
  stroke: var(--card);
  stroke-width: 0.3em;
  stroke-linejoin: round;
  paint-order: stroke;
}

/* A label that would run off the pad is moved back in. */
.size {
  --length: 4ch;
  fill: var(--ledge);
  text-anchor: start;
  transform: translateX(min(0px, var(--edge, 396px) - var(--length) - var(--x)));
}

.size.leans { --length: 10ch }
text.cramped { fill: var(--cramped-ledge); text-anchor: end }
.side { fill: var(--muted-foreground); font-style: italic }

/* These are in the pad's units, so a smaller pad needs more of them for type of the same size. */
@container (height < 520px) or (width < 385px) { text { --type-size: 30px } }
@container (height < 400px) or (width < 296px) { text { --type-size: 40px } }

/* A wide pad, as on a phone, shows more beside the grid. */
@container (aspect-ratio > 0.9) { text { --edge: 482px } }
@container (aspect-ratio > 1) { text { --edge: 536px } }
