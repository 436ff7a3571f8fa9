@import "stet/look";

@palette { color: #a8321f; gray: warm }

:root {
  --radius: 6px;
  --font-size: 14px;
  --font-heading: "Iowan Old Style", "Palatino Linotype", Palatino, Georgia, "Liberation Serif", serif;
  --background: light-dark(#f6efdf, #1c1712);
  --paper: #fffaee;
  --ink: #2c241b;
  --faded: #6a5c49;
  --rule: #d9ccb0;
  --water: #3f8fb5;
  --gain: #23683a;
  --loss: #b02a1a;
}

body { color: var(--ink) }
h1, h2, h3 { font-family: var(--font-heading); margin: 0 }
h2 { font-size: 1.35rem }
p { margin: 0 }
dialog { background: var(--background) }
button.small, .slip button:not(.primary, .ghost) { background: #e9ddc2 }

/* Each miller has one color, wherever they appear. */
.miller-you { --miller: #b93520 }
.miller-crane { --miller: #35508f }
.miller-thayer { --miller: #7d4691 }
.miller-pike { --miller: #96690a }
.miller-lyman { --miller: #17756b }
.miller-none { --miller: #756a5b }

.named::before {
  content: "";
  display: inline-block;
  width: 0.7em;
  height: 0.7em;
  margin-right: 0.4em;
  border-radius: 50%;
  background: var(--miller);
}

.gain { color: var(--gain) }
.loss { color: var(--loss) }

@media (prefers-reduced-motion: reduce) {
  * { animation: none !important; transition: none !important }
}

/* A slip of paper that has the figures for a move, and its buttons. */
.slip {
  display: flex;
  flex: 1.3 1 14.5rem;
  flex-direction: column;
  justify-content: space-between;
  align-self: stretch;
  gap: 0.5rem;
  padding: 0.7rem 0.9rem;
  border: 1px solid var(--rule);
  border-radius: var(--radius);
  background: var(--paper);
}

.slip:only-child { max-width: 30rem }

.figures-list { margin: 0 }
.figures-list > div { display: flex; justify-content: space-between; gap: 0.6rem; padding: 0.2rem 0 }
.figures-list > div + div { border-top: 1px dotted var(--rule) }
.figures-list dd { margin: 0; font-weight: 700; white-space: nowrap }
.figures-list small { display: block; color: var(--faded); font-size: 0.72rem; line-height: 1 }

.card-panel {
  --background: var(--paper);
  display: grid;
  grid-template-columns: minmax(0, 1fr);
  align-content: start;
  gap: 0.5rem;
  padding: 0.9rem 1.1rem;
  border: 1px solid var(--rule);
  border-radius: var(--radius);
  background: var(--paper);
}
