.pillow { fill: #c9cde6; stroke: var(--ink); stroke-width: 3 }
.bag, .fold { fill: var(--bag); stroke: var(--ink); stroke-width: 3 }
.fold { fill: color-mix(in srgb, var(--bag), var(--pajamas) 35%) }
.quilting { fill: none; stroke: var(--ink); stroke-width: 2.5; opacity: 0.35 }

.swivel, .sleeve, .hand { transition: transform var(--swing-time) ease-in var(--swing-at) }
.cloth { fill: var(--pajamas) }
.stripe { stroke: #fff; stroke-width: 3; opacity: 0.5 }
.cuff { fill: #f6f3ea; stroke: var(--ink); stroke-width: 3 }
.palm { fill: var(--skin) }
.fingers { stroke: var(--skin); stroke-width: 9; stroke-linecap: round }
.outline { fill: var(--ink) }
.fingers.outline { stroke: var(--ink); stroke-width: 15 }

.face { fill: var(--skin); stroke: var(--ink); stroke-width: 3 }
.hair { fill: var(--hair); stroke: var(--ink); stroke-width: 3; stroke-linejoin: round }
.cheek { fill: #f0626e; opacity: 0.3 }
.features { fill: none; stroke: var(--ink); stroke-width: 3; stroke-linecap: round; stroke-linejoin: round }
.snore { fill: var(--ink) }
.number { fill: var(--pajamas); stroke: var(--ink); stroke-width: 3 }
.digit { fill: var(--ink); font-size: 20px; font-weight: 800; text-anchor: middle }

.zzz { fill: #fff; font-size: 24px; font-weight: 800; animation: snore 2.8s ease-out infinite }
@keyframes snore {
  0% { opacity: 0; translate: 0 0 }
  30% { opacity: 0.9 }
  100% { opacity: 0; translate: 14px -24px }
}
