@import "stet/look";

@palette { color: #a8321f; gray: warm }

:root {
  --radius: 6px;
  --font-size: 14px;
  --font-heading: "Iowan Old Style", "Palatino Linotype", Palatino, Georgia, "Liberation Serif", serif;
  --background: #f6efdf;
  --paper: #fffaee;
  --ink: #2c241b;
  --faded: #6a5c49;
  --rule: #d9ccb0;
  --water: #3f8fb5;
  --gain: #23683a;
  --loss: #b02a1a;
}

body { color: var(--ink) }
h1, h2, h3 { font-family: var(--font-heading); margin: 0 }
h2 { font-size: 1.35rem }
p { margin: 0 }

/* Each miller has one color, wherever they appear. */
.miller-you { --miller: #b93520 }
.miller-crane { --miller: #35508f }
.miller-thayer { --miller: #7d4691 }
.miller-pike { --miller: #96690a }
.miller-lyman { --miller: #17756b }
.miller-none { --miller: #756a5b }

.named::before {
  content: "";
  display: inline-block;
  width: 0.7em;
  height: 0.7em;
  margin-right: 0.4em;
  border-radius: 50%;
  background: var(--miller);
}

.gain { color: var(--gain) }
.loss { color: var(--loss) }

@media (prefers-reduced-motion: reduce) {
  * { animation: none !important; transition: none !important }
}
