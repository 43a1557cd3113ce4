aside { container: panel / inline-size; display: flex; flex-direction: column; gap: 0.75rem; min-height: min(40rem, 100dvh - 4.5rem); padding-top: 1rem }

.heading { display: flex; align-items: center; justify-content: space-between; gap: 0.75rem; min-height: 3.8rem }
h2 { margin: 0; font-size: 1.15rem; font-weight: 800 }
hgroup p { display: flex; align-items: center; gap: 0.5rem; margin: 0; color: var(--quiet) }

dl { display: flex; gap: 0.4rem; margin: 0 }
dl div { width: 3.9rem; padding: 0.3rem 0; border: 1px solid var(--edge); border-radius: var(--radius); background: var(--panel); text-align: center }
dt { color: var(--quiet); font-size: 0.75rem }
dd { margin: 0; font-size: 1.5rem; font-weight: 800; line-height: 1.15 }
#par { color: var(--brass) }

.controls { display: flex; gap: 0.4rem }
.controls button { flex: 1; flex-direction: column; gap: 0.15rem; height: 3.4rem; padding: 0; font-size: 0.85rem }
.controls button :global(svg) { width: 1.2rem; height: 1.2rem }

.advice { min-height: 3lh; margin: 0 }

/* Narrow or low: all of this has to leave room for a line about each of four campers. */
@media (max-width: 52rem), (max-height: 30rem) {
  aside { gap: 0.3rem; min-height: 0; padding: 0 0.4rem }
  .heading { min-height: 2.5rem }
  h2 { font-size: 1.05rem; line-height: 1.2 }
  hgroup p { font-size: 0.85rem; line-height: 1.2 }
  dl div { padding: 0.05rem 0 }
  dt { font-size: 0.7rem; line-height: 1.2 }
  dd { font-size: 1.15rem }
  .controls { gap: 0.3rem }
  .controls button { flex: 1 1 auto; flex-direction: row; gap: 0.25rem; height: 2.5rem; min-height: 0 }
  .controls button :global(svg) { width: 1rem; height: 1rem }
  .advice { min-height: 2lh; font-size: 0.85rem; line-height: 1.25 }
}

/* Tight panel: the longest date still fits beside Moves and Par. */
@container panel (max-width: 21rem) {
  .heading { gap: 0.3rem }
  h2 { font-size: 0.9rem }
  dl { gap: 0.2rem }
  dl div { width: auto; min-width: 2.7rem }

  /* The buttons stay in one row, so that Undo and Restart never take the place of "Take over". */
  .controls button :global(svg) { display: none }
}
