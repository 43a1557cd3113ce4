.mosquito { transition: transform var(--flight-time) ease-in-out }
.halo { fill: #dff4ff; stroke: #fff; stroke-width: 3 }
.body { fill: #3b3550; stroke: var(--ink); stroke-width: 2 }
.bands { stroke: #f2a054; stroke-width: 3 }
.legs, .nose { fill: none; stroke: var(--ink); stroke-width: 2.5; stroke-linecap: round; stroke-linejoin: round }
.nose { stroke: #d2384a; stroke-width: 3.5 }
.eye { fill: #fff; stroke: var(--ink); stroke-width: 2 }
.pupil { fill: var(--ink) }
.wing { fill: #8fd0f5; stroke: #3f7fae; stroke-width: 1.5; animation: beat 0.11s infinite alternate }
.hover { animation: hover 1.3s ease-in-out infinite alternate }
@keyframes beat { to { scale: 1 0.78 } }
@keyframes hover { from { translate: 0 -1px } to { translate: 0 4px } }

.alive, .flattened { transition: opacity 0s calc(var(--swing-at) + var(--swing-time)) }
.flattened, .swatted .alive { opacity: 0 }
.swatted .flattened { opacity: 1 }
.burst { fill: var(--danger); stroke: #fff; stroke-width: 3; stroke-linejoin: round }
text { fill: var(--ink); font-size: 23px; font-weight: 900; text-anchor: middle; rotate: -8deg }
