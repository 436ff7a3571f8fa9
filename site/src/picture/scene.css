.water { fill: var(--water); opacity: 0.82 }
.pond { transition: y 0.7s ease-in-out; stroke: #d9f1f7; stroke-width: 1.5 }
.stream, .torrent { fill: none; stroke: var(--water); transition: stroke-width 0.7s }
.torrent { stroke: #7cc3de; stroke-linejoin: round }

.ripples {
  fill: none;
  stroke: #fff;
  stroke-width: 1.2;
  stroke-linecap: round;
  stroke-dasharray: 7 13 2 18;
  opacity: 0.5;
  animation: run 2s linear infinite;
}
.ripples.fast { opacity: 0.95; stroke-dasharray: 5 5; animation-duration: 0.9s }
@keyframes run { to { stroke-dashoffset: -40 } }

.dam { fill: #8d877b; stroke: #3d3024; stroke-linejoin: round }
.courses { stroke: #3d3024; stroke-width: 8; stroke-dasharray: 0.7 4.3; opacity: 0.5 }
