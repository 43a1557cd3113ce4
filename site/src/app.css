.page {
  display: grid;
  grid-template-rows: auto 1fr;
  min-height: 100dvh;
  max-width: 84rem;
  margin-inline: auto;
  padding: 0.75rem 1.25rem;
  background: var(--grass);
  color: var(--paper);
}

header { display: flex; align-items: center; gap: 0.25rem }
h1 { margin: 0 auto 0 0; color: #f9b26b; font-size: 1.6rem; font-weight: 900; white-space: nowrap }
h1 small { color: var(--paper); font-size: 0.65em; font-style: italic; font-weight: 500 }

/* The board is as large as the window's height allows, and the panel sits beside it. */
main {
  --board-height: calc(100dvh - 4.5rem);
  --board-width: calc(var(--board-height) * var(--picture-width) / var(--picture-height));
  display: grid;
  grid-template-columns: minmax(0, max(26rem, var(--board-width))) 22rem;
  gap: 1.25rem;
  place-content: center;
}

/* This holds the board's place, so that the switch stays where it was pressed. */
.pitching { display: grid; place-content: center; align-self: start; aspect-ratio: var(--picture-width) / var(--picture-height); margin: 0; color: var(--quiet); animation: appear 0.3s 0.2s both }
@keyframes appear { from { opacity: 0 } }

/* Narrow: the panel goes below the board, and the title shrinks with the screen. */
@media (max-width: 52rem) {
  .page { padding: 0 0.25rem 1rem }
  header { padding-left: 0.6rem }
  h1 { font-size: min(1.2rem, 4.4vw) }
  main { grid-template-columns: minmax(0, 40rem); gap: 0; align-content: start }
}

/* Upright: the header has room for the buttons' words or their icons, but not for both. */
@media (max-width: 30rem) {
  header { gap: 0 }
  header button:not(.icon) { padding-inline: 0.4rem }
  header button:not(.icon) :global(svg) { display: none }
}

/* Slimmest: the title may take two lines, so that it doesn't push the buttons off the screen. */
@media (max-width: 23rem) {
  h1 { line-height: 1; white-space: normal }
}

/* Low: the panel is beside the board again, and scrolls while the whole board stays in sight. The
   board takes its width first, and leaves the panel at least 17rem. */
@media (max-height: 30rem) and (orientation: landscape) {
  .page { padding: 0 0.5rem }
  header { height: 3rem }
  h1 { font-size: 1.2rem }
  main { --board-height: calc(100dvh - 3.1rem); grid-template-columns: min(var(--board-width), 100% - 17.5rem) minmax(17rem, 26rem); gap: 0.5rem; align-content: start }
  main > :global(.board) { position: sticky; top: 0 }
}
