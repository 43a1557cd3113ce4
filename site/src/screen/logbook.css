/* It hangs from the top, so that the months' buttons stay put when a month has more weeks. */
.logbook { width: min(34rem, 100vw - 0.75rem); max-width: none; margin-top: max(1rem, 50dvh - 21rem); padding: min(1.25rem, 2vw) }
header { display: flex; align-items: center; gap: 0.5rem; margin: 0; padding-left: 0.4rem }
h2 { margin: 0 auto 0 0; font-weight: 800 }

dl { display: flex; gap: 0.4rem; margin: 0 }
dl div { min-width: 4.2rem; padding: 0.2rem 0.4rem; border: 1px solid var(--edge); border-radius: var(--radius); background: var(--panel); text-align: center }
dt { color: var(--quiet); font-size: 0.75rem }
dd { margin: 0; font-size: 1.3rem; font-weight: 800; line-height: 1.15 }
#run { color: var(--safe) }

.months { display: flex; align-items: center; justify-content: space-between; margin: 0.5rem 0 0 }
h3 { margin: 0; font-size: 1.05rem; font-weight: 700 }

table { display: table; width: 100%; margin: 0; border-collapse: collapse; table-layout: fixed }
tr, th, td { height: auto; padding: 0; border: 0; background: none }
th { padding-bottom: 0.2rem; color: var(--quiet); font-size: 0.75rem; text-align: center }
td { padding: 1.5px; vertical-align: top }

.night { display: grid; align-content: start; justify-items: center; gap: 1px; height: 4.1rem; padding-top: 0.15rem; border: 1.5px solid var(--edge); border-radius: 8px; background: var(--panel); color: var(--paper); text-decoration: none }
a.night:hover { background: var(--edge) }
.night[aria-current] b { color: #f9b26b; text-decoration: underline }
.later { border-color: transparent; background: #ffffff08; color: #7f9b97 }
.on-time { border-color: var(--safe) }
b { display: flex; align-items: center; gap: 0.15rem; font-size: 0.85rem; line-height: 1.3 }
b :global(svg) { width: 0.8rem; height: 0.8rem; color: var(--safe); fill: currentColor }
.grade { display: flex; align-items: center; font-size: min(0.75rem, 2.3vw); line-height: 0.8rem }
i { width: 1em; color: var(--quiet); font-style: normal; text-align: center }

p { margin: 0.6rem 0.4rem 0.2rem; color: var(--quiet); font-size: 0.82rem }

/* Low and long: a night's three grades share a line. */
@media (max-height: 30rem) and (min-width: 50rem) {
  .logbook { width: calc(100vw - 0.75rem); padding: 0.4rem }
  .months { margin: 0 }
  .night { grid-template-columns: repeat(3, 1fr); gap: 0; height: 2.4rem }
  b { grid-column: 1 / -1 }
  .grade { font-size: 0.94vw }
}
