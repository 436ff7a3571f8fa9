.site-panel { min-height: 17.5rem; padding: 0.7rem 1.2rem 1rem; outline: none }
header { display: flex; flex-wrap: wrap; align-items: center; gap: 0.3rem; margin-bottom: 0.5rem }
h2 { margin-inline: 0.5rem }
.slip > :global(div > h3) { margin-bottom: 0.3rem }
header > :global(.turn-over) { margin-left: 0.6rem }
.parts { display: flex; flex-wrap: wrap; align-items: start; gap: 1rem 1.2rem }
