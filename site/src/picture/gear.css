.backpack, .barrel, .lens { stroke: var(--ink); stroke-width: 3; stroke-linejoin: round }
.pack { fill: #75844f }
.lid { fill: #90a062 }
.pocket { fill: #5c693d }
.strap { fill: none; stroke: #b8a277; stroke-width: 5 }
.buckles { stroke: #e4d2a4; stroke-width: 5; stroke-linecap: round }

.barrel { fill: #b7c0d6 }
.switch { fill: #f0525a }
.beam, .lens { transition: fill 0.15s calc(var(--swing-at) + var(--swing-time)) }
.lens { fill: #6b7391 }
.beam { fill: #ffe98a00; stroke: #ffe98a66; stroke-width: 2; stroke-dasharray: 3 9; stroke-linecap: round }
.on .lens { fill: #fff6c4 }
.on .beam { fill: #ffd83d70 }
