# Whine in the Tent

This is a puzzle for a few spare minutes, played in a web page. You're a mosquito, shut in a tent.
Each move is a short flight and a whine, and every camper in earshot swings an arm at the sound.
Steer their misses onto the zipper, have it dragged open, and fly out.

A trail of 18 tents teaches the game. After that there are three new tents each night, Easy, Medium
and Hard, and as many more as you like. A link such as `?tent=4242&grade=hard` gives a friend the
same tent. Your stars, your unfinished moves and a logbook of nights are kept in your browser.

## Run it, and escape the first tent

You need Stet, and Node 22.15 or later. Run this in the project's folder:

    stet run --watch

Then open <http://127.0.0.1:8080/?tent=1>. You're on F2, and Ada's head is on D3. The zipper's gold
pull is on D1, and the door opens when it reaches the green ring on B1.

1. Click the dot on E1. Ada can't reach you there, and the panel says "Ada grabs the zipper at D1."
2. Click the dot on C1. Her hand follows you to B1, and the panel says "Ada drags the zipper open."
3. Click the dot above B1, outside the tent. A card says "Out in 3 moves, which beats par.", and you
   have three stars.

Point at any square to see what a whine there would do. On a touch screen, tap once to look and again
to go. The arrow keys and Enter work too, with Z to undo, R to restart and H for a hint.

## The rules

### What must always hold

- An arm always takes the reachable square nearest the whine. Ties go in reading order, which the
  page shows: the higher square wins, and then the left one.
- Two hands never share a square.
- Every tent comes with an escape that has been replayed without the mosquito being hit.
- Every position was reached from the tent's start by allowed moves, and Moves is their count.
- A number and a grade always stand for the same tent.
- Stars are never lost or lowered while their entry can be read, and a marked night stays marked.
- Only a game that's all the player's own moves is kept, earns stars, marks a night or can be shared.
- Nothing sounds while the sound is off, not even the rest of a move that had begun.

### Moves and stars

- The mosquito flies up to two squares straight, or one diagonally. It can't stop on an arm, a head
  or a backpack. Flying out through the door counts as a move.
- Each camper whose head is within about 3.7 squares of the whine swings, in number order. The hand
  stays where it lands, and if that's on the mosquito, it's a swat.
- An arm lies along a row, a column or a diagonal. It can't touch or cross another arm, a head or a
  backpack, though it's lifted over them on its way.
- A hand on the pull drags it, either way, if its next swing lands along the door. Otherwise it lets
  go. The door is open while the pull is at the far end.
- A hand on a flashlight switches it on for good. From the next whine, the camper that it points at
  reaches one square further.
- Par is one more than the shortest escape. Beating it earns three stars, matching it two, and any
  other escape one.
- A hint is free, and gives the next move of a shortest escape, or else the fewest moves to undo.
- A mosquito that's alive inside with nowhere to fly is told "Boxed in! Undo that move.", and Undo
  stands out, as it does after a swat.

### Tents and addresses

- Every number from 19 up has three grades, each with its own par, stars and kept moves. A link or a
  save with no grade means Medium.
- Easy has one or two campers, and a shortest escape of 4 or 5 moves. Wherever the mosquito gets to
  alive, there's a way out without Undo.
- Hard has three or four campers, and a shortest escape of 10 to 14 moves. In every escape, at least
  two campers drag the pull before the mosquito flies out. It usually appears within two seconds,
  and the page responds meanwhile.
- The last grade that was pressed on the switch is remembered, even if it was already open. Tonight's
  tent, wild tents and the logbook's nights use it. It's Medium at first, and neither a link nor Back
  changes it.
- A bare address opens the trail's first tent that hasn't been escaped, or else tonight's. It stays
  bare, and means that tent for the rest of the visit.
- A bad address says "There's no such tent.", and opens what a bare one would. A grade is bad too if
  it has no number or is on a tent of the trail, even if it's Medium.
- A tent after the trail is headed "Tonight's tent" if it's that, with a date such as "23 February
  2027" if its eight digits spell one, and otherwise "In the wild".

### Nights and sharing

- Tonight goes by the player's own date, which the page follows within two seconds, through midnight,
  a jump of the clock or a new time zone. An open tent keeps its position.
- A night is marked as on time if the player flies out of any grade of its tent on that date. Stars
  alone mark no night.
- The run is the unbroken row of marked nights that ends tonight, or last night if tonight isn't
  marked yet. The card shows it after an on-time escape, and the logbook shows it with the longest
  ever. If the clock goes back, a marked night that's now to come counts only toward the longest.
- The calendar opens at this month, turns to any earlier one, and begins its weeks on Monday. Each
  night up to tonight shows its stars in each grade, and opens its tent. Tab, the arrow keys, Page Up
  and Page Down move through it.
- "Share" copies two lines: this escape's moves and stars, and the tent's full address, with nothing
  else from the address bar. If the browser refuses, they're shown to be selected.

### "Show me"

- A showing plays the escape from the start. "Let me try", Z or R calls it off, and returns to the
  game as it was, even one that was taken over.
- "Take over", or T, is offered until the showing's mosquito is out. It stops the showing at once and
  changes nothing on the board, where a move that has begun counts as made. The player goes on with
  the usual buttons, and can undo as far as the start.
- A game with a shown move in it isn't the player's own until it's back at the start. The advice says
  so in place of the tent's tip, and the card says that it earned no stars.
- The moves from before a showing stay kept, and a reload returns to them, until the player restarts,
  undoes to the start or makes a first move of their own.
- A key that ends a showing does no more until it's let go, and the buttons Undo and Restart do
  nothing for a second after "Let me try". A tap during a showing isn't the first of two.

### What's kept

- After a reload, another tent, Back or Forward, a tent is exactly as the player's own moves left it,
  swatted or not, and Undo goes back to the start. Nothing is replayed in sound or motion. A step
  between two addresses of the open tent, within one visit, leaves the board alone.
- Restart clears a tent's moves for good, and so does an escape that's the player's own.
- Tabs keep each other's stars, nights and moves. On the same tent, each goes on with its own
  position, and the latest change is the one that's kept.
- A tent opens fresh if any of its kept moves is unreadable or isn't allowed, or if the browser
  wouldn't store the last one. The game plays on, and nothing else is lost.
- Damaged stars or nights cost no good ones. The page says so once and sets the damaged text aside,
  so it says so at the next visit only if the browser had no room for that.
- If the browser won't store a night, the page says so, and the night counts until the tab is closed
  or reloaded.

### Input and screens

- The first tap of a finger or a stylus on a square only looks, even if the mouse or the keys were
  there, and the second goes, unless the player looked elsewhere in between. A stylus doesn't look by
  hovering. "Tap again to go" shows just when a second tap would fly, on any device.
- Enter flies to the square that's being looked at, unless a control off the board has the focus. If
  no square is, as after an undo, it only looks.
- A held Z undoes move after move, and a held R restarts once.
- The card begins to show 0.9 seconds after an escape, or at once with reduced motion. Until then,
  nothing presses its buttons.
- No preview hides a camper's number. Neither a hand nor a preview hides the pull, which moves up
  while the mosquito is on its square.
- At 390 by 740 and 844 by 390, the whole board and a showing's buttons show without scrolling, and
  the logbook fits the width. The first also shows the four buttons and each camper's first line.
- Smaller phones show the whole board too, with squares of at least 34 pixels at 667 by 375 and 26 at
  568 by 320. On those, and at 320 by 568, nothing is wider than the screen, and the card opens with
  its stars in sight. The panel may scroll or wrap.

## What's proved

`stet prove` checks these for every input. They're about the game's rules, and not the page around
them.

- **Flights.** A flight is accepted just when the rules allow it, and the mosquito is boxed in just
  when it's alive inside and none is. Every position was reached from the start by allowed moves.
- **Arms.** After a whine, each camper in earshot has their hand on the nearest square that they could
  reach in their turn, with ties in reading order, and no other arm has moved. No hands share a
  square, and no arms touch, cross or overstretch. A hand lands on the mosquito only if its camper
  heard it and had the reach, and any part of an arm on it is a swat.
- **The zipper and the lights** change just as the rules say. Heads, bags, backpacks, flashlights and
  the door stay where they are, and only a light lengthens an arm.
- **Previews.** Every square that can be flown to has one, which is right about who would swing, their
  reach, their landings, the ties and any swat. Pointing at a head picks that camper.
- **Tents.** Each has an escape in which every flight is allowed and no arm is ever on the mosquito.
  None is shorter, and par is one more, so three stars take a shortest escape. Easy and Hard tents are
  as the rules describe them. The replay and the grade are checked each time that a tent is built,
  and the proof is that those checks let no wrong tent through. A tent depends on nothing but its
  number and grade.
- **Hints** give the first move of a shortest escape with its true score, or the fewest moves to undo.
- **Stars.** Recording an escape never lowers that tent's stars or changes another's. Of the entries
  that were read from a damaged save, none is lost or lowered, and none is made up. Picking out the
  entries that can be read is only tested.
- **Addresses.** A good address names the tent that it spells out, and no grade means Medium. A grade
  with no number, or on the trail, is bad. The tent for a bare address is the trail's first without
  stars, or else tonight's. "Surprise me" never picks a tent of the trail. Reading a number's digits,
  and accepting every good grade, are only tested.
- **Nights.** Each has a number of its own, and a number has a date for its heading just when its
  eight digits spell one. An escape is on time just when its number spells that day's date. Marking a
  night changes no other, and the run and the longest run are counted exactly.
- **Kept moves** bring back exactly the game that was left, with every position that Undo could
  return to. They come back whole or not at all, and never as a finished escape.
- **Showings.** Starting, watching and calling one off leave the player's game as it was, and
  meanwhile it takes no flight, undo or restart. A showing can be taken over just while its mosquito
  is inside. That changes nothing on the board and ends the showing, and the game isn't the player's
  own until it's at the start.
- **Sound.** A move that's made while the sound is off makes none.

The proofs say nothing of code that crashes or never ends, so it isn't proved that a tent or a hint
is ever found.

## What's only tested

- The proofs take distance, reading order and the squares of an arm from the code, so they could
  share a mistake. Those are tested by examples, and against a second version in `rules/model.tests`.
- The builder finds a tent for the trail, a month of Easy and Medium nights, ten Hard ones and some
  wild numbers. A run by hand built every Medium surprise, every Medium night from 2027 to 2036, and
  2,000 tents of each other grade.
- A number keeps its tent from one version of the page to the next, for the 108 in
  `rules/numbers.txt`, which cover every recipe. The trail's flashlights are needed, and Long Meadow's
  zippers take two campers.
- Each button, key and tap uses the right rule on the right tent, only the player's own games are
  kept or earn anything, and nothing that ends a showing costs a move.
- The page reads the clock rightly, and stores and reads back stars, moves and nights.
  The tests include two tabs, Back and Forward, damaged saves, full storage and very large saves.
- The page draws and says what the rules answer, in a sample of tents. That includes what a preview
  says of the zipper, the lights, blocked squares and the order of ties, and the calendar, the card
  and "Share". It fits 13 sizes of phone, from 320 pixels wide.
- Notes start when the sound is on, and turning it off stops those that are still due.

## Limits

- Stet's pages are experimental, and this one has only been tried in Chromium. Phones, touch, the
  stylus, sleep and time zones were emulated. No test judges how the sounds or animations come across.
- Hard tents are much alike. In 45 of the 62 that the owner solved, the owner's shortest escape had
  the same last six whines before the flight out, shifted or mirrored.
- A few tents take three or four seconds to build, and a phone is slower. With the processor slowed
  four times, 7 of 31 Hard nights took over two seconds, and one took 7.7.
- There's no redo. Going back to the start of a game that was taken over, even by "Play again",
  erases the player's own kept moves with no warning. Until then only a reload or a visit to another
  tent brings those back, and the page doesn't say so.
- Taking over before a showing's first move hides the player's kept moves. R doesn't clear them then,
  and a reload brings them back.
- With reduced motion the card shows at once, so a double Enter on the flight out presses it.
- The search has room for seven campers, and no tent has more than four.

## The code

    stet test           # some of the tests need Chromium
    stet test --scripts # also runs test/, which drives the built site in Chromium
    stet prove
    stet release        # writes the site to site/dist

| In site/src | What's there |
|-|-|
| rules/ | The moves, the solver, the builder, the grades and the runs, as plain functions with claims |
| navigation.stet, building.stet | Which tent to open, and the loop that builds it |
| game.stet, cursor.stet | The tent that's being played, and where the player is looking |
| showing.stet | "Show me", what ends it, and what's ignored afterwards |
| score.stet, nights.stet, kept_moves.stet | Stars, the date and the logbook, and unfinished moves |
| saves.stet | Every key in the browser's storage, and what's done about damage |
| picture/, screen/ | The drawing of a tent, and the board's buttons, the keys, the panel and the dialogs |
| words.stet, sound.stet | A move in sentences and in sound |

Tests are beside their subject, apart from `phone.tests`, which fits the whole page to a phone. The
page's tests share `helpers.tests`. site/style.css lists the small screens that the styles cater for.

Changing a recipe, a grade's check, the rules of a move or the order of the builder's random numbers
changes which tent a number stands for. `rules/numbers.tests` is there to stop that. Keep each spec
function and each slow model apart from the code that it checks, however alike they look.

The page uses Stet's look, icons, dialogs, toasts and shortcuts, and leaves out these parts:

- extra/undo doesn't fit, because the list of moves is also the score and carries a claim.
- widgets/list_keys moves along one axis, and the board and the calendar have two.
- Tooltips would cover the board, and a preview has to work by touch.
- widgets/tabs would take the game's arrow keys, and choose each grade that they passed.
- extra/data_table is for records to sort and filter, which the calendar's weeks aren't.
