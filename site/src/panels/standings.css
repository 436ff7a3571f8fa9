svg { display: block; width: 100%; max-width: 36rem }
text { fill: var(--faded); font-size: 12px }
.grid { stroke: var(--rule) }
.line { fill: none; stroke: var(--miller); stroke-width: 2; stroke-linecap: round; stroke-linejoin: round }
.line.miller-you { stroke-width: 4 }

/* On a phone, a friend's badge goes under their name, so that it crowds out no figure. */
.who { display: flex; flex-wrap: wrap; align-items: center; gap: 0 0.4rem }
