@import "stet/look";

@palette { color: #f2a054; gray: cool }

:root {
  color-scheme: dark;
  --font-sans: ui-rounded, "Nunito", "Segoe UI", system-ui, sans-serif;
  --font-size: 15px;
  --radius: 12px;

  --ink: #10142a;
  --grass: #0f2527;
  --panel: #16343680;
  --edge: #2c5253;
  --paper: #f6f3ea;
  --quiet: #a5c2bd;
  --canvas: #e07a35;
  --brass: #ffd45e;
  --safe: #8ff0c4;
  --danger: #ff6b6b;
}

html, body { background: var(--grass) }

:is(button, .button):not(.primary, .ghost, .plain) { border: 1px solid var(--edge); background: var(--panel) }
:is(button, .button):not(.primary, .ghost, .plain, :disabled):hover { background: var(--edge) }
dialog { border: 2px solid var(--edge); background: var(--grass); color: var(--paper) }

.camper-0 { --pajamas: #ff8fa3; --bag: #8f3554; --skin: #f5c9a4; --hair: #b5502a }
.camper-1 { --pajamas: #6fd3f7; --bag: #23648f; --skin: #a8704a; --hair: #2a1d24 }
.camper-2 { --pajamas: #c8e86a; --bag: #47722f; --skin: #e9b98a; --hair: #33304a }
.camper-3 { --pajamas: #c9a6ff; --bag: #5d43a0; --skin: #cf9366; --hair: #f0d27a }

/* A move is shown in order: the flight, and then each camper's swing at their --turn. */
.scene { --flight-time: 0.15s; --swing-time: 0.15s; --first-swing: 0s; --turn-time: 0s }
.scene.moved { --flight-time: 0.28s; --swing-time: 0.2s; --first-swing: 0.45s; --turn-time: 0.18s }
.scene * { --swing-at: calc(var(--first-swing) + var(--turn, 0) * var(--turn-time)) }

@media (prefers-reduced-motion: reduce) {
  .scene, .scene * { animation: none !important; transition: none !important }
}
