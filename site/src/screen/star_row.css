.stars { display: inline-flex; gap: 0.08em }
svg { width: 1em; height: 1em; fill: #ffffff24; stroke-width: 2; stroke-linejoin: round }
.earned { fill: var(--brass); stroke: var(--brass) }
