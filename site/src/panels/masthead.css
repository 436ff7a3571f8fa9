header {
  position: sticky;
  top: 0;
  z-index: 5;
  display: flex;
  flex-wrap: wrap;
  align-items: center;
  gap: 0.4rem 2.5rem;
  padding: 0.45rem 1.2rem;
  background: var(--ink);
  color: #f6ecd8;
}

h1 { font-size: 1.65rem; font-style: italic }
dl { display: flex; gap: 2rem; margin: 0; line-height: 1.15 }
dt { color: #c9b999; font-size: 0.68rem; letter-spacing: 0.07em; text-transform: uppercase }
dd { margin: 0; font: 700 1.3rem var(--font-heading); white-space: nowrap }
small { color: #f0d08a; font-size: 0.75em }
.buttons { display: flex; gap: 0.3rem; margin-left: auto }
.ghost { color: inherit }
.ghost:hover { background: #fff2 }
.primary { margin-left: auto; padding-inline: 1.3rem }
:focus-visible { outline-color: #fff }

@media (max-width: 700px) {
  /* The title scrolls away, and the money and the buttons stay. */
  header { top: -2.4rem; padding-inline: 0.8rem }
  h1 { line-height: 2rem }
  dl, .buttons { width: 100%; justify-content: space-between; gap: 0 }
  dd { font-size: 1.1rem }
  .ghost { padding-inline: 0.45rem }
  .primary { padding-inline: 0.7rem }
}
