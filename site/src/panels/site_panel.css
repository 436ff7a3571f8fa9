.site-panel { min-height: 17.5rem; padding: 0.7rem 1.2rem 1rem; outline: none }
header { display: flex; flex-wrap: wrap; align-items: center; gap: 0.3rem; margin-bottom: 0.5rem }
h2 { margin-inline: 0.5rem }
.slip > :global(div > h3) { margin-bottom: 0.3rem }
header > :global(.turn-over) { margin-left: 0.6rem }
.parts { display: flex; flex-wrap: wrap; align-items: start; gap: 1rem 1.2rem }

.bill { gap: 0; justify-content: start; padding-block: 0.3rem 0; font-size: 0.82rem }

/* Where the board fits on one row, the bill takes the height of the heading too. */
@media (min-width: 1340px) {
  .drawing {
    display: grid;
    grid-template: auto 1fr / 15rem 2fr 3fr minmax(19rem, 1.9fr);
    align-items: start;
    column-gap: 1rem;
  }
  .drawing header { grid-column: 1 / 4 }
  .drawing .parts { display: contents }
  .drawing .slip { grid-area: 1 / 4 / 3 }
}
