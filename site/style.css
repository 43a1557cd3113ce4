@import "stet/look";

@palette { color: #f2a054; gray: cool }

:root {
  color-scheme: dark;
  --font-sans: ui-rounded, "Nunito", "Segoe UI", system-ui, sans-serif;
  --font-size: 15px;
  --radius: 12px;

  --ink: #10142a;
  --grass: #0f2527;
  --panel: #16343680;
  --edge: #2c5253;
  --paper: #f6f3ea;
  --quiet: #a5c2bd;
  --canvas: #e07a35;
  --brass: #ffd45e;
  --safe: #8ff0c4;
  --danger: #ff6b6b;

  /* The size of the viewBox in picture/scene.stet: 8 by 7 squares of 100, counting the row outside
     the door, with 20 of grass above them and 50 on the other sides. */
  --picture-width: 900;
  --picture-height: 770;
}

/* Small screens. A query can't be given a name, so each sheet repeats the ones that it needs, in
   this order. A rem is 16 pixels, and phone.tests tries a screen on each side of most thresholds.

   Of the screen, by @media:
     narrow        52rem wide or less     upright phones and small tablets, with the panel below the board
     upright       30rem wide or less     upright phones
     slim          23.5rem wide or less   upright phones up to 375 pixels, for the trail's dialog
     slimmest      23rem wide or less     upright phones up to 360 pixels, for the title
     low           30rem high or less     phones on their side
     low and long  and 50rem wide or more those from 812 pixels, for the logbook

   Of the board or the panel, by @container, since their widths depend on both sides of the screen:
     small board   23.5rem wide or less   upright up to 375 pixels, and 740 by 360 or 667 by 375 and under
     tight panel   21rem wide or less     upright up to 355 pixels, and on its side up to 667
     least panel   18rem wide or less     on its side up to 667 pixels */

html, body { background: var(--grass) }

:is(button, .button):not(.primary, .ghost, .plain) { border: 1px solid var(--edge); background: var(--panel) }
:is(button, .button):not(.primary, .ghost, .plain, :disabled):hover { background: var(--edge) }
dialog { border: 2px solid var(--edge); background: var(--grass); color: var(--paper) }

.camper-0 { --pajamas: #ff8fa3; --bag: #8f3554; --skin: #f5c9a4; --hair: #b5502a }
.camper-1 { --pajamas: #6fd3f7; --bag: #23648f; --skin: #a8704a; --hair: #2a1d24 }
.camper-2 { --pajamas: #c8e86a; --bag: #47722f; --skin: #e9b98a; --hair: #33304a }
.camper-3 { --pajamas: #c9a6ff; --bag: #5d43a0; --skin: #cf9366; --hair: #f0d27a }

/* A move is shown in order: the flight, and then each camper's swing at their --turn. */
.scene { --flight-time: 0.15s; --swing-time: 0.15s; --first-swing: 0s; --turn-time: 0s }
.scene.moved { --flight-time: 0.28s; --swing-time: 0.2s; --first-swing: 0.45s; --turn-time: 0.18s }
.scene * { --swing-at: calc(var(--first-swing) + var(--turn, 0) * var(--turn-time)) }

@media (prefers-reduced-motion: reduce) {
  .scene, .scene * { animation: none !important; transition: none !important }
}
