/* Each of the card's three forms gives its own sizes, and this is the roomy one. */
.ending {
  --star-size: min(2.75rem, 8vw);
  --title-size: min(1.5rem, 5vw);
  position: absolute;
  top: 60%;
  left: 50%;
  display: grid;
  gap: 0.5rem;
  justify-items: center;
  width: min(26rem, 96%);
  padding: min(1.25rem, 3vw);
  border: 2px solid var(--edge);
  border-radius: 1.25rem;
  background: var(--grass);
  box-shadow: 0 1rem 3rem #000a;
  text-align: center;
  translate: -50% -50%;
}

.ending > :global(.stars) { font-size: var(--star-size) }
h2 { margin: 0; font-size: var(--title-size); font-weight: 900 }
p { margin: 0; color: var(--quiet) }
.run { color: var(--safe); font-weight: 700 }
.choices { display: flex; flex-wrap: wrap; justify-content: center; gap: 0.3rem 0.4rem; width: 100%; margin-top: 0.4rem }
.choices > :global(:is(a, button)) { min-height: 2.6rem; padding-inline: min(0.9rem, 2vw) }

/* Low: the card is no taller than the board, and scrolls if it has more to say. */
@media (max-height: 30rem) {
  .ending { --star-size: 2rem; top: 50%; gap: 0.2rem; max-height: 100%; padding: 0.6rem; overflow-y: auto }
}

/* Small board: all of the card shrinks, or it would scroll to the button that has the focus. */
@container board (max-width: 23.5rem) {
  .ending { --star-size: 1.6rem; --title-size: 1.1rem; top: 50%; gap: 0.2rem; padding: 0.4rem; font-size: 0.85rem; line-height: 1.2 }
  .choices { margin-top: 0.2rem }
  .choices > :global(:is(a, button)) { height: 2.25rem; min-height: 0; padding-inline: 0.5rem; font-size: 0.85rem }
}

.ending[inert] { opacity: 0 }

/* The card pops up, and then its stars arrive one by one. */
@media (prefers-reduced-motion: no-preference) {
  .ending:not([inert]) { animation: pop 0.3s ease-out }
  .ending:not([inert]) :global(.earned) { animation: pop 0.3s ease-out calc(0.1s + var(--place) * 0.15s) backwards }
}
@keyframes pop { from { opacity: 0; scale: 0.6 } 70% { scale: 1.05 } }
