svg { display: block; width: 100%; max-width: 36rem; margin-top: 0.5rem }
text { fill: var(--color, var(--faded)); font-size: 12px }
polyline { fill: none; stroke: var(--color); stroke-width: 2.5; stroke-linejoin: round }
.grain { --color: #96690a }
.cloth { --color: #3f3a70 }
.grid { stroke: var(--rule) }
.today { fill: #ffd76655 }
.rain { fill: #7cb4cf }

.chronicle { max-height: 14rem; margin: 0; padding: 0; overflow-y: auto; list-style: none }
li { margin-bottom: 0.3rem; padding-left: 1.1em; text-indent: -1.1em }
