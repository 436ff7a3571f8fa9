svg { display: block; width: 100%; max-width: 36rem }
text { fill: var(--ink); font-size: 12px; text-anchor: middle }
.hour { fill: var(--faded) }
.night { fill: #e9e6e6 }
.now { fill: #ffd76655 }
.used { --color: #246b91 }
.spilled { --color: #a8cfe0 }
rect.used, rect.spilled { fill: var(--color) }
path.arriving { fill: none; stroke: #c2571a; stroke-width: 2 }

.legend { display: flex; flex-wrap: wrap; gap: 0 1.1rem }
.legend span::before {
  content: "";
  display: inline-block;
  width: 0.9em;
  height: 0.9em;
  margin-right: 0.35em;
  background: var(--color);
  vertical-align: middle;
}
.legend .arriving::before { height: 2px; background: #c2571a }
