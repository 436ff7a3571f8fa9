rect { fill: var(--miller, var(--paper)); stroke: var(--ink) }
path { fill: none; stroke: var(--miller); stroke-dasharray: 2 4 }
text { fill: var(--ink); font-size: 11px; text-anchor: end }
.board { stroke: none; opacity: 0.8 }
