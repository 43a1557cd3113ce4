.reach { fill: var(--pajamas); fill-opacity: 0.25; stroke: var(--pajamas); stroke-width: 3 }
.faint .reach { fill-opacity: 0.13; stroke-opacity: 0.4; stroke-width: 2 }
.no-entry { stroke: var(--paper); stroke-width: 7; stroke-linecap: round; opacity: 0.7 }
.earshot { fill: #dff4ff; fill-opacity: 0.06; stroke: #dff4ff; stroke-opacity: 0.5; stroke-width: 3; stroke-dasharray: 12 10 }

.ghost-hand { --skin: var(--pajamas) }
.path { stroke: var(--pajamas); stroke-width: 10; stroke-linecap: round; stroke-dasharray: 1 16; filter: drop-shadow(0 0 2px var(--ink)) }
.landing { fill: var(--ink); fill-opacity: 0.25; stroke: var(--pajamas); stroke-width: 5; filter: drop-shadow(0 0 2px var(--ink)) }
.place rect { fill: var(--pajamas); stroke: var(--ink); stroke-width: 2 }
.place text { fill: var(--ink); font-size: 18px; font-weight: 800; text-anchor: middle }

.ghost > circle { fill: var(--safe); stroke: var(--ink); stroke-width: 3 }
.fatal > circle { fill: var(--danger) }
.far { opacity: 0.45 }
