.plot[open] {
  display: grid;
  grid-template-columns: repeat(auto-fit, minmax(240px, 1fr));
  align-items: center;
  gap: 28px;
  width: 780px;
  max-width: calc(100vw - 24px);
}

svg { width: 100%; background: white; box-shadow: 0 1px 8px #0004 }
path { fill: none; stroke-width: 0.2; stroke-linejoin: round }
#plot-totals { font-weight: 600 }

@media screen and (max-width: 600px) {
  svg { justify-self: center; width: 55% }
}
