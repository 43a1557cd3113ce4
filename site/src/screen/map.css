header { display: flex; align-items: center; gap: 0.75rem; margin: 0 }
h2 { margin: 0 auto 0 0; font-weight: 800 }
p { margin: 0; color: var(--brass) }
h3 { margin: 0 0 0.25rem; color: var(--quiet); font-size: 0.9rem; text-align: center }

.campgrounds { display: grid; grid-template-columns: repeat(2, minmax(0, 1fr)); gap: 1rem min(1.25rem, 3vw); margin-block: 1rem }
.tents { display: grid; grid-template-columns: repeat(3, minmax(0, 1fr)) }
.tent { display: grid; gap: 0.15rem; justify-items: center; padding: 0.35rem 0.15rem; border-radius: var(--radius); font-size: min(0.8rem, 3vw); text-decoration: none }
.tent:hover, .tent[aria-current] { background: #ffffff1c }
.tent > svg { width: 100%; max-width: 3.6rem }
path { fill: #2b345b; stroke: #7f8bc4; stroke-width: 2.5; stroke-linecap: round; stroke-linejoin: round }
text { fill: var(--paper); font-size: 16px; font-weight: 800; text-anchor: middle }
.escaped path { fill: #f2a054; stroke: #ffc998 }
.escaped text { fill: var(--ink) }

.wild { display: flex; flex-wrap: wrap; gap: 0.5rem }
.wild > * { flex: 1 1 auto; min-height: 2.6rem }
.wild small { color: var(--quiet) }

/* Slim: there's less padding, so that "Tonight's tent" fits with its grade and stars. */
@media (max-width: 23.5rem) {
  .trail { padding: 0.6rem }
  .wild > * { padding-inline: 0.4rem; font-size: 0.9rem }
}
