.wall, .roof, .footing, .trim { stroke: #3d3024; stroke-width: 1; stroke-linejoin: round }
.footing { fill: #b5ad9a; stroke-opacity: 0.4 }
.roof { fill: var(--miller) }
.trim { fill: #f7f0de }
.windows { fill: #4a4a52; stroke: #3d3024; stroke-width: 0.7; transition: fill 0.6s }
.running .windows { fill: #ffe08a }

.doomed .building { fill-opacity: 0.3; stroke-dasharray: 3 2 }
.cross { stroke: var(--loss); stroke-width: 5; stroke-linecap: round; filter: drop-shadow(0 0 1.5px #fff) }
