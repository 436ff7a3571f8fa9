rect { fill: var(--miller, var(--paper)); stroke: var(--ink) }
path { fill: none; stroke: var(--miller); stroke-dasharray: 2 4 }

text {
  fill: var(--ink);
  stroke: var(--paper);
  stroke-width: 3;
  stroke-linejoin: round;
  paint-order: stroke;
  font-size: 11px;
  text-anchor: end;
}
