@import "stet/look";

@palette { color: #f2a054; gray: cool }

:root {
  color-scheme: dark;
  --font-sans: ui-rounded, "Nunito", "Segoe UI", system-ui, sans-serif;
  --radius: 12px;

  --ink: #10142a;
  --grass: #0f2527;
  --canvas: #e07a35;
  --brass: #ffd45e;
  --safe: #8ff0c4;
  --danger: #ff6b6b;
}

body { background: var(--grass) }

.camper-0 { --pajamas: #ff8fa3; --bag: #8f3554; --skin: #f5c9a4; --hair: #b5502a }
.camper-1 { --pajamas: #6fd3f7; --bag: #23648f; --skin: #a8704a; --hair: #2a1d24 }
.camper-2 { --pajamas: #c8e86a; --bag: #47722f; --skin: #e9b98a; --hair: #33304a }
.camper-3 { --pajamas: #c9a6ff; --bag: #5d43a0; --skin: #cf9366; --hair: #f0d27a }

/* A move is shown in order: the flight, and then each camper's swing at their --turn. */
svg { --flight-time: 0.28s; --swing-time: 0.2s; --turn-time: 0.18s; --first-swing: 0.42s }
svg * { --swing-at: calc(var(--first-swing) + var(--turn, 0) * var(--turn-time)) }
