# Whine in the Tent

A puzzle in which you're a mosquito, shut in a tent. Each move is a short flight and a whine, and
every camper in earshot swings an arm at the sound. Steer their misses onto the zipper, have it
dragged open, and fly out.

Point at any square to see what a whine there would do, and click a dot to fly. On a touch screen,
tap once to look and again to go. The arrow keys and Enter work too, with Z to undo, R to restart,
H for a hint and T to take over from "Show me".

A trail of 18 tents brings in flashlights, hiding behind arms, and zippers that take two campers.
After that there are three new tents each night, Easy, Medium and Hard, and as many more as you like.
The page builds each one from its number and grade, so a link such as `?tent=4242&grade=hard` gives
a friend the same tent. Stars, unfinished moves and a logbook of nights are kept in the browser.

It's written in Stet, whose pages are experimental. It has only been tried in Chromium.

    stet run --watch    # serves it at http://127.0.0.1:8080, and needs Node 22.15 or later
    stet test           # some of the tests need Chromium
    stet test --scripts # also runs test/, which drives the built site in Chromium
    stet prove
    stet release        # writes the site to site/dist

## The rules

- The mosquito flies up to two squares straight, or one diagonally. It can't stop on an arm, a head
  or a backpack. Flying out through the door counts as a move.
- Each camper whose head is within about 3.7 squares of the whine swings, in number order.
- An arm lies straight, along a row, a column or a diagonal. It can't touch or cross another arm, a
  head or a backpack, though it's lifted over them on its way.
- The hand takes the reachable square nearest the whine, and stays there. Ties go in reading order:
  the higher square, and then the left one. If the hand lands on the mosquito, that's a swat.
- A hand on the zipper's pull drags it, either way, if its next swing lands along the door.
  Otherwise it lets go. The door is open while the pull is at the far end.
- A hand on a flashlight switches it on for good. From the next whine, the camper that it points at
  reaches one square further.
- Par is "the move count to beat", so it's one more than the shortest escape. Beating it earns three
  stars, matching it two, and any other escape one. Hints are free. "Show me" earns nothing,
  even if it's taken over.
- When the mosquito is alive inside with nowhere to fly, the advice is "Boxed in! Undo that move.",
  and Undo stands out as it does after a swat.
- A hint gives the next move of a shortest escape, or else the fewest moves to undo.
- A number and a grade always stand for the same tent. If the address is bare, a visit begins at the
  first tent of the trail that hasn't been escaped, or else at tonight's, by the player's own date.
  Back returns to that tent for the rest of the visit. A bare address stays bare, so that a bookmark
  goes on along the trail.
- An address with a bad number or grade says "There's no such tent.", and opens what a bare one would.
  A grade with no number is bad too, and so is any grade on a tent of the trail, even Medium.
- A tent whose number has eight digits and spells a real date is headed with that date, as in
  "23 February 2027", unless it's "Tonight's tent". Any other tent after the trail is "In the wild".
- Whatever says or opens tonight's tent follows the player's date within two seconds, whether
  midnight, a jump of the clock or a new time zone changed it. An open tent keeps its position.
- A finger's first tap on a square only looks, even if the mouse or the keys were there, and its
  second goes. Looking elsewhere in between starts that again. A stylus works as a finger does, so
  it doesn't look by hovering. "Tap again to go" shows just when a second tap would fly, on any
  device.
- No part of a preview hides a camper's number. Neither a hand nor a preview hides the gold pull,
  which moves up out of the way while the mosquito is on its square.
- On a 390 by 740 phone, the board, the four buttons and each camper's first line show without
  scrolling. At 844 by 390 the whole board does. "Let me try" and "Take over" show on both, and the
  logbook fits the width of both.
- Smaller phones show the whole board too, with squares of at least 34 pixels at 667 by 375 and 26 at
  568 by 320. On those, and at 320 by 568, nothing is wider than the screen, and the card opens with
  its stars in sight. The panel may scroll or wrap.
- The card begins to show 0.9 seconds after an escape, or at once with reduced motion. Until then,
  no key, click or tap presses its buttons.
- Nothing sounds while the sound is off, not even the rest of a move that had begun.
- Enter flies to the square that's being looked at, whether by the keys or the mouse, unless a
  control off the board has the focus. If none is, as after an undo, it only looks.

Taking over from "Show me":

- "Take over", or T, is offered from the moment that a showing begins until its mosquito is out. It
  stops the showing at once and changes nothing on the board. A move that has begun counts as made.
- The player goes on from there with the usual buttons, and Undo goes back as far as the start. Every
  position was reached from the start by allowed moves, and Moves is their count.
- A game with a shown move in it isn't the player's own, so it earns nothing and isn't kept: it gets
  no stars, marks no night and has no "Share". The advice says so in place of the tent's tip, and
  the card says that it earned no stars. Once it's back at the start, by Restart, by Undo or by
  taking over before the first move, it's their own again.
- The moves that were kept before the showing stay kept, and a reload returns to them, until the
  player restarts, undoes to the start or makes a first move of their own.
- "Let me try", Z or R in a later showing returns to the game that was taken over.
- A tap that was made during the showing doesn't count as the first of two.

Grades:

- Every number from 19 up has three tents, each with its own par, stars and kept moves. The trail
  has no grades.
- Medium is the tent that a number stood for before there were grades, and it has that number's
  older links, stars and kept moves. An address with a number and no grade always means it.
- Easy has one or two campers, and a shortest escape of 4 or 5 moves. Wherever the mosquito gets to
  alive, there's a way out without Undo.
- Hard has three or four campers, and a shortest escape of 10 to 14 moves. In every escape, at least
  two campers drag the pull before the mosquito flies out. It usually appears within two seconds,
  and the page responds meanwhile.
- The last choice on the panel's switch is remembered, and is Medium at first. Pressing the grade
  that's already open counts as a choice, and opening a link or going Back doesn't. "Tonight's
  tent", "Surprise me", "Find a wild tent", the logbook's nights and a bare address after the trail
  all use it.

The logbook and sharing:

- A night is on time if the player escapes any grade of its tent on that date, by their own clock at
  the moment of flying out. That's for good. An escape on another date earns only stars, and neither
  "Show me" nor stars from before the logbook mark a night.
- The run is the unbroken row of on-time nights that ends tonight, or last night if tonight isn't on
  time yet. The logbook shows it and the longest ever. The card after every on-time escape shows it.
- The calendar opens at this month, and turns to any earlier one. Its weeks begin on Monday. Each
  night up to tonight shows its stars in each grade, and opens its tent. Tab, the arrow keys, Page Up
  and Page Down move through it.
- If the clock goes back, as on a flight west, a night that's now in the future keeps its mark. It
  counts toward the longest run, and not yet toward the present one.
- "Share" copies two lines: this escape's moves and stars, and the tent's full address, with nothing
  else from the address bar. If the browser refuses, they're shown to be selected.

What's kept in the browser:

- Each tent's unfinished moves are kept. After a reload, or a visit to another tent, it's exactly as
  the player's own moves left it, swatted or not, and Undo goes back to the start. Nothing is
  replayed in sound or motion. A tent whose last own attempt got out opens fresh, with its stars.
- Back and Forward bring a tent back in the same way, even from an address that was typed in. A step
  between two addresses of the open tent, within one visit, leaves the board alone.
- Restart clears that tent's moves for good.
- "Show me" plays from the start, and none of its moves ever becomes the player's. "Let me try", Z
  or R ends it, and returns the player to where they were. A reload ends it too, and returns them to
  their own position.
- A held key that ends a showing does no more until it's let go, and for a second after "Let me try",
  the buttons Undo and Restart do nothing. Holding Z in the player's own game undoes move after move.
- Tabs on different tents leave each other's moves alone. On the same tent, each tab goes on with
  its own position, and the latest change is the one that's kept.
- Kept moves that are unreadable, or aren't allowed in their tent, are all dropped, and that tent
  opens fresh. That touches no stars and no other tent. If the browser won't store a move, the game
  plays on, and that tent next opens fresh.
- Stars are never lost or lowered while their entry can be read, so a damaged save keeps its good
  ones. If an entry is dropped, or the whole save is unreadable, the page says so once. It then sets
  the damaged text aside and saves the good stars, so it only says so again at the next visit if the
  browser had no room for that.
- Tabs keep each other's nights. A damaged night costs no other night and no stars, and is told of
  once and set aside in the same way. If the browser won't store a night, the page says so, and the
  night counts until the tab is closed or reloaded.

## What's proved

The proofs cover the game's rules, and not the page around them. So it's only tested that each button
and key uses the right rule on the right tent, that the clock is read rightly, that moves, stars and
nights are stored and read back, and that the page draws and says what the rules answer.

Moves:

- A flight is accepted just when the rules above allow it, so the only way out is the open door.
- The mosquito counts as boxed in just when it's alive inside and no flight is allowed.
- After any whine, each camper in earshot has their hand on the nearest square that they could reach
  when their turn came, with ties in reading order. No other camper's arm has moved.
- Two hands never share a square. No arms touch or cross, and none is overstretched.
- In a whine, the pull goes with a hand that was on it and lands along the door, and otherwise stays
  put. A light comes on just when a hand ends up on its flashlight, and never goes off. Heads, bags,
  backpacks, flashlights and the door stay where they are, and only a light lengthens an arm.
- A hand only lands on the mosquito if its camper heard the whine and had the reach for it. If any
  part of an arm is on the mosquito, that counts as a swat.
- Every square that can be flown to has a preview. A preview is right about who would swing, what
  each could reach, where each hand would land, which squares would tie, and whether the mosquito
  would be swatted. Pointing at a head picks that camper, and no other.
- Every position was reached from the tent's start by allowed moves, whatever was undone or taken
  over.

Tents, hints and stars:

- Every tent has an escape in which each flight is allowed and no arm is ever on the mosquito. That
  escape is replayed each time the tent is built, and a layout that fails is thrown away.
- No escape is shorter than that one, and par is one more. So three stars take a shortest escape.
- Every Easy tent has one or two campers, a shortest escape of 4 or 5 moves, and a way out from
  wherever the mosquito gets to alive. Every Hard tent has three or four campers and a shortest
  escape of 10 to 14 moves, and in each of its escapes at least two campers drag the pull. This too
  is checked each time a tent is built, and the proof is that the check lets no wrong tent through.
- A tent depends on nothing but its number and grade. That it stays the same from one version of the
  page to the next is only tested.
- A hint gives the first move of a shortest escape from there, with its true score. At a dead end it
  gives the fewest moves to undo.
- Recording an escape never lowers that tent's stars, or changes another's.
- Of the entries that were read from a damaged save, none is lost or lowered, and no stars are made
  up. Picking out the entries that can be read is only tested.

Addresses, nights and runs:

- A number with no grade means Medium. A grade with no number, or on a tent of the trail, is a bad
  address. A good address names the tent that it spells out. Reading the number's digits, and
  accepting every good grade, are only tested.
- The tent for a bare address is the trail's first without stars, or tonight's if all have some.
  "Surprise me" never picks a tent of the trail.
- Each night has a number of its own. A number has a date for its heading just when it has eight
  digits and spells that date.
- An escape is on time just when its tent's number spells the date of the escape. Marking a night
  changes no other.
- The run is exactly the row of marked nights that ends tonight, or else last night. The longest run
  is a row of marked nights, and no row is longer.

Kept moves, "Show me" and sound:

- What's kept of an unfinished game brings back exactly that game, with every position that Undo
  could return to. Kept moves come back whole or not at all, and never as a finished escape.
- Starting "Show me", watching it and calling it off all leave the player's game as it was. The
  player can't fly during a showing.
- A showing can be taken over just while its mosquito is inside. That changes nothing on the board,
  and the showing can make no move afterwards.
- A game that was taken over isn't the player's own until it's at the start again. That only their
  own games are kept, earn stars and mark nights is only tested.
- A move that's made while the sound is off makes no sound.

The proofs say nothing of code that crashes or never ends, so it isn't proved that a tent or a hint
is ever found. The search has room for seven campers, and no tent has more than four.

The proofs also take some definitions from the code, so they could miss a mistake in one: the
distance between squares, reading order, and which squares an arm can stretch to and lies on. Those
are only tested, by examples and against a second version in `model.tests`.

## What's only tested

- That the builder finds a tent. It keeps trying until it does, and the tests try the trail, a month
  of nights and some wild tents. The slowest tent of the trail takes a second or two. A run by hand
  built all 90,000 surprises and every night from 2027 to 2036, and the one that needed the most
  layouts, 64819, took under three seconds in Chromium. Those were all Medium.
- That Easy and Hard tents are found, and soon. The tests try a month of Easy nights and ten Hard
  ones, and check each against its grade by a second, plain search. A run by hand built 2,000 of each.
  In Chromium, half of 150 Hard nights took under half a second, 143 under two seconds, and the
  slowest 3.2. The page never stalled for more than 61 ms. A phone will be slower.
- That a number and a grade keep their tent, for the 108 in `rules/numbers.txt`, which cover every
  recipe.
- That each grade has its own stars and kept moves, that older saves belong to Medium, and which
  links use the remembered grade.
- That nights are marked by the local clock, around midnight in Honolulu, and kept through two tabs,
  damaged entries and full storage. A script loads a hundred years of them.
- That the heading, the run and the links to tonight's tent follow the date within two seconds, after
  drawn jumps of the clock and changes of time zone. Those are emulated, and no real sleep was tried.
- The calendar's layout and keys, what "Share" copies, and the text that's shown if it can't.
- That the trail's flashlights are needed, and that Long Meadow's zippers take two campers.
- What the preview says about the zipper, the lights and blocked squares, and the order in which it
  lists tied squares.
- That the page gives stars for the player's own escapes and no others, saves them, adds them up,
  and takes tonight's tent from the local date.
- That a key flies just where the panel says, and that an address keeps its tent through a visit.
  Both are tried on generated runs of steps.
- That a tent comes back as it was left, and two tabs keep each other's moves and stars. That's
  compared with a plain model, on random walks through two tents, which take over showings too. A
  script loads 100,000 moves and 90,000 tents' stars, with no replay in sound or motion, and plays
  with no storage at all.
- That Back and Forward do so too when Chromium has kept the earlier page alive, on a random walk
  through one tab's history.
- When "Take over" is drawn, that it and T work, and what the board, the advice and the card show
  afterwards.
- That no held key and no double tap that ends a showing costs a move, for each such key, and across
  both buttons on six screens.
- That the card's buttons can be pressed just from when it begins to show.
- That a tap flies just when the panel asks for it, after each pair of some inputs by finger, mouse
  and keys, or by stylus and mouse. Those are Chromium's emulated ones, and no real device was tried.
- That notes start when the sound is on, and that turning it off stops those that are still due.
- What the page draws and says, in a sample of tents. The sentence about a tie is read back and
  checked against the rule, for every square along the escapes of six tents. The dots and the
  preview's marks are read back along two escapes, and checked for anything that's painted over a
  landing, a place in a tie or a camper's number at the start of three tents. The same goes for the
  pull, in three positions.
- That the game, a showing's buttons, the card and the logbook fit a phone either way up, in a sample
  of tents. The board, the panel, the dialogs and the fullest cards are tried on 13 screens, from 320
  pixels wide.

No test judges how the sounds or the animations come across.

## The code

| In site/src | What's there |
|-|-|
| rules/ | The game, the solver, the builder, the grades and the runs, as plain functions with their claims |
| rules/proofs/ | Why the solver's escape is a shortest one |
| game.stet, player.stet | The tent that's being played, and what's remembered between visits |
| nights.stet | The player's date, and the saved logbook |
| picture/ | The SVG drawing of a tent, which has no state |
| screen/ | The board's buttons, the panel and the dialogs |
| words.stet, sound.stet | A move in sentences and in sound, and a date in words |

A tent depends on its recipe and on the order in which the builder draws random numbers. Changing
either, the rules of a move or a grade's check changes which tent a number stands for, while links
and saved stars stay with the number. `numbers.tests` is there to stop that.

The page uses Stet's look, icons, dialogs, toasts and shortcuts. It leaves out extra/undo, because
the list of moves is also the score and carries a claim, and widgets/list_keys, which moves along
one axis where the board and the calendar have two. It leaves out tooltips too, since a preview has
to work by touch and mustn't cover the board. The switch isn't widgets/tabs, whose arrow keys are the
game's, and would choose each grade that they passed. The calendar isn't extra/data_table, since its
weeks aren't records to sort, filter or turn into cards.
