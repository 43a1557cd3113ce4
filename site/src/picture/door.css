.doorway { fill: var(--grass) }

.moonlight { fill: url(#moonlight); opacity: 0; transition: opacity 0.35s calc(var(--swing-at) + var(--swing-time)) }
.open .moonlight { opacity: 1 }
.tied-back, .flap { fill: #f2a054; stroke: #7c3512; stroke-width: 3; stroke-linejoin: round }

.flap {
  transform-origin: 0 -29px;
  transition: transform 0.35s ease-out calc(var(--swing-at) + var(--swing-time));
}
.open .flap { transform: scaleY(0) }
.stitches { fill: none; stroke: #b85f22; stroke-width: 1.5; stroke-dasharray: 7 7 }
.arrow { fill: none; stroke: #a84e16; stroke-width: 5; stroke-linecap: round; stroke-linejoin: round }

.tape { stroke: var(--ink); stroke-width: 20; stroke-linecap: round }
.teeth { stroke: #d5d9e6; stroke-width: 12; stroke-dasharray: 5 4 }
.slit { fill: #5fd6a4 }
.goal { fill: none; stroke: #8ff0c4; stroke-width: 4; stroke-dasharray: 8 5.2 }
.slit, .pull { transition: transform var(--swing-time) ease-in var(--swing-at) }
.slider, .tab { fill: var(--brass); stroke: var(--ink); stroke-width: 3 }
.eye { fill: var(--ink) }
.pull > * { transition: transform var(--flight-time) }
.aside > * { transform: translateY(-62px) scale(0.8) }
