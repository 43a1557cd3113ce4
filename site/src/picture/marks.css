.flight { animation: appear 0.2s var(--first-swing) backwards }
.flight circle { fill: #dff4ff; fill-opacity: 0.8; stroke: var(--ink); stroke-width: 3 }
.exit circle { fill: var(--safe); fill-opacity: 1 }
.exit path { fill: none; stroke: var(--ink); stroke-width: 6; stroke-linecap: round; stroke-linejoin: round }
@keyframes appear { from { opacity: 0 } }

.beacon circle { fill: #ffd45e40; stroke: var(--brass); stroke-width: 7; animation: throb 0.6s ease-in-out infinite alternate }
@keyframes throb { to { scale: 1.2 } }

.ripple, .thud { fill: none; stroke: #dff4ff; opacity: 0 }
.ripple { stroke-width: 6; animation: spread 0.55s ease-out var(--flight-time) }
.echo { animation-delay: calc(var(--flight-time) + 0.1s) }
.thud { stroke-width: 14; stroke-dasharray: 5 22; animation: spread 0.35s ease-out calc(var(--swing-at) + var(--swing-time)) }
@keyframes spread { from { scale: 0.2; opacity: 1 } 70% { opacity: 0.6 } }
