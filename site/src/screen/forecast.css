.forecast { position: relative; display: block; padding: 0.75rem 0.85rem 0.4rem; border: 1px solid var(--edge); border-radius: var(--radius); background: var(--panel) }
h3 { margin: 0 0 0.6rem; color: var(--quiet); font-size: 0.95rem; font-weight: 600 }
ol { margin: 0; padding: 0; list-style: none }
li { display: flex; gap: 0.55rem; min-height: 3rem; margin: 0; padding-bottom: 0.3rem }
p { margin: 0 }
li b { color: var(--pajamas) }
small { display: block; color: var(--quiet); font-size: 0.8rem }
.fatal { color: var(--danger); font-weight: 800 }
.again { position: absolute; top: 0.85rem; right: 0.85rem; color: var(--safe); font-size: 0.8rem }
.deaf { color: var(--quiet) }

.number { flex: none; width: 1.4rem; height: 1.4rem; border-radius: 50%; background: var(--pajamas); color: var(--ink); font-weight: 800; line-height: 1.4rem; text-align: center }

.ties { display: flex; align-items: center; gap: 0.75rem; color: var(--quiet); font-size: 0.82rem }
.ties b { color: var(--paper) }
.order { display: grid; flex: none; grid-template-columns: repeat(3, 1.15rem); gap: 2px; color: var(--paper); font-size: 0.7rem; line-height: 1.15rem; text-align: center }
.order span { border-radius: 3px; background: #343e6b }
.order span:first-child { background: var(--brass); color: var(--ink); font-weight: 800 }

/* Narrow or low: a reason runs on from its deed, so that the last camper stays on the screen. */
@media (max-width: 52rem), (max-height: 30rem) {
  .forecast { padding: 0.3rem 0.5rem 0.1rem; font-size: 0.85rem; line-height: 1.2 }
  h3 { margin-bottom: 0.3rem; font-size: 0.85rem; line-height: 1.2 }
  li { gap: 0.4rem; min-height: 2.2rem; padding-bottom: 0.15rem }
  small { display: inline; font-size: 0.75rem; line-height: 1 }
  .again { top: 0.3rem; right: 0.5rem }
  .number { width: 1.05rem; height: 1.05rem; font-size: 0.75rem; line-height: 1.05rem }
}
