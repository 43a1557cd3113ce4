.tuft { fill: none; stroke: #2c5a48; stroke-width: 3.5; stroke-linecap: round }
.rope { stroke: #b9a98a; stroke-width: 2.5 }
.peg { fill: #d9d3c4; stroke: var(--ink); stroke-width: 2 }
.wall { fill: var(--canvas); stroke: #7c3512; stroke-width: 3 }
.seam { fill: none; stroke: #ffc998; stroke-width: 1.5; stroke-dasharray: 7 7; opacity: 0.55 }
.floor { fill: #191f3a }
.patch { fill: #262e52 }
.patch.odd { fill: #2b345b }
.label { fill: #3a1604; font-size: 17px; font-weight: 800; text-anchor: middle }

.firefly { fill: #e9ff9b; animation: twinkle 3.4s ease-in-out infinite alternate }
@keyframes twinkle { from { opacity: 0.1 } to { opacity: 0.9 } }
