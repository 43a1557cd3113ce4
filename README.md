# Whine in the Tent

A puzzle in which you're a mosquito, shut in a tent. Each move is a short flight and a whine, and
every camper in earshot swings an arm at the sound. Steer their misses onto the zipper, have it
dragged open, and fly out.

Point at any square to see what a whine there would do, and click a dot to fly. On a touch screen,
tap once to look and again to go. The arrow keys and Enter work too, with Z to undo, R to restart
and H for a hint.

A trail of 18 tents brings in flashlights, hiding behind arms, and zippers that take two campers.
There's also a new tent each night, and as many more as you like. The page builds each one from its
number, so a link such as `?tent=4242` gives a friend the same tent. Stars are kept in the browser.

It's written in Stet, whose pages are experimental. It has only been tried in Chromium.

    stet run --watch    # serves it at http://127.0.0.1:8080, and needs Node 22.15 or later
    stet test           # some of the tests need Chromium
    stet prove
    stet release        # writes the site to site/dist

## The rules

- The mosquito flies up to two squares straight, or one diagonally. It can't stop on an arm, a head
  or a backpack. Flying out through the door counts as a move.
- Each camper whose head is within about 3.7 squares of the whine swings, in number order.
- An arm lies straight, along a row, a column or a diagonal. It can't touch or cross another arm, a
  head or a backpack, though it's lifted over them on its way.
- The hand takes the reachable square nearest the whine, and stays there. Ties go in reading order:
  the higher square, and then the left one. If the hand lands on the mosquito, that's a swat.
- A hand on the zipper's pull drags it, either way, if its next swing lands along the door.
  Otherwise it lets go. The door is open while the pull is at the far end.
- A hand on a flashlight switches it on for good. From the next whine, the camper that it points at
  reaches one square further.
- Par is "the move count to beat", so it's one more than the shortest escape. Beating it earns three
  stars, matching it two, and any other escape one. Hints are free. "Show me" earns nothing.

## What's proved

- After any whine, each camper in earshot has their hand on the nearest square that they could reach
  when their turn came, with ties in reading order. No other camper's arm has moved.
- Two hands never share a square. No arms touch or cross, and none is overstretched.
- Every puzzle has an escape that's shorter than its par, in which each flight is allowed and no arm
  is ever on the mosquito. That holds because the escape is replayed each time a tent is built, and
  the tent is thrown away if it fails. It's proved that the replay accepts exactly such escapes.
- A hand only lands on the mosquito if its camper heard the whine and had the reach for it.
- A swing only moves the zipper if that hand is on the pull both before and after, and the mosquito
  only leaves by the open door.
- An attempt is always a chain of allowed moves from its puzzle's start, whatever is undone.
- Recording an escape never lowers that tent's stars, or changes another's.

The claims share some definitions with the code: distance, earshot, reach, and which points an arm
passes through. Those are only tested, against a second version in `model.tests` that walks each arm
out square by square.

## What's only tested

- That a hand on the pull does drag it, and that flashlights come on.
- That the builder finds a tent. It keeps trying until it does, and the tests try the trail and a
  month of nights. The slowest tent of the trail takes a second or two.
- That no escape is shorter than the one that comes with a tent, for the 18 on the trail.
- That hints lead out, and that stars are worked out and saved correctly.
- All that the page draws and says, including the preview of a move.

No test hears the sounds or watches the animations.

## The code

| In site/src | What's there |
|-|-|
| rules/ | The game, the solver and the builder, as plain functions with their claims |
| game.stet, player.stet | The tent that's being played, and what's remembered between visits |
| picture/ | The SVG drawing of a tent, which has no state |
| screen/ | The board's buttons, the panel and the dialogs |
| words.stet, sound.stet | A move in sentences, and in sound |

A tent depends on its recipe and on the order in which the builder draws random numbers. Changing
either changes which tent a number stands for, though saved stars stay with the number.

The page uses Stet's look, icons, dialogs and shortcuts. It leaves out extra/undo, because the list
of moves is also the score and carries a claim, and widgets/list_keys, which moves along one axis
where the board has two. It leaves out tooltips too, since a preview has to work by touch and mustn't
cover the board.
