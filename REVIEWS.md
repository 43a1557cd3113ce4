# Reviews

## 9 January 2027, after "Take over" (at 8aeaf3e)

**No bug was found.** All of this was tried on the built page in Chromium. Phones and touch were
emulated.

- **The rules,** against a separate model that reads the tent from the drawing. Random walks through
  the trail and 28 nights in each grade agreed on par, dots, hands, the pull, lights, hints and about
  23,500 previews, and every camper's first line fitted at 390 by 740. Another 25 Easy tents had no
  dead end, and 25 Hard ones had no escape in which one camper does all the dragging. A hint 200
  moves into a dead end took under 0.1 seconds.
- **Taking over,** by button, key and touch: before the first move, and then with a second showing,
  Undo, Restart, a reload or a flight out of tonight's tent. Also a change of grade during a showing,
  double clicks and taps, held keys, and keys behind each dialog.
- **Saves and dates:** 12 odd or damaged saves, full storage, two tabs with one of them frozen, 17 odd
  addresses, 11 browser languages, and midnight in Kiritimati and Kathmandu.

### For the owner to decide

README.md allows each of these, but each could cost a player something. The first four begin in tent
19, after the player's own moves E5, D4 and D2.

1. **A game that was taken over is lost on a reload, and earns nothing.** Press "Show me", and take
   over after its first move. A reload gives D2 and Moves 3. Flying out earns no stars, and in
   tonight's tent marks no night. The page says so, and it's README.md's open question.
2. **Going back to the start of that game erases the player's own moves, with no warning.** Take over
   after the first move and press Undo once, or fly out and press "Play again". The three kept moves
   are gone for good, though they weren't on the board. The advice itself says to restart. Until
   then only a reload or a visit to another tent brings them back, and the page doesn't say that.
3. **Taking over before the first move hides those moves, and R then doesn't clear them.** The board
   looks fresh, with Moves 0 and Restart disabled. Press R and reload: Moves is 3 again.
4. **Ending a showing can run on into the player's own moves, and there's no redo.** Hold Z during a
   showing: it ends, and all three moves are undone and no longer kept. Holding R is guarded against
   that. On a phone, two taps half a second apart on the right half of "Let me try" press Restart,
   which takes its place. Quicker double taps and double clicks are safe.
5. **A Hard tent can be slow on a phone.** With the processor slowed four times, 7 of January 2027's
   31 Hard nights took over two seconds to load. Tent 20270108 took 7.7.

## 9 January 2027, a second look (at 52b78ed)

**Two bugs were found.** This looked where the review above didn't, again on the built page in
Chromium. Phones, touch and changes of the clock were emulated.

### Bugs

1. **Back can show a tent's older position, and the next move then overwrites the later moves.** It
   takes one tab, in which a second address was typed in. Begin with nothing saved.
   - *Input:* open `?tent=3` and fly D4. Go to `?tent=4` by the address bar. Choose tent 3 from
     "Trail", and fly D2, E1, G1 and H2, so that Moves is 5 and the door is open. Press Back twice.
   - *Right:* the mosquito is on H2, with Moves 5. README.md says that after a visit to another tent,
     a tent is "exactly as the player's own moves left it". Its exception is for two tabs.
   - *Seen:* it's on D4, with Moves 1, and nothing says that there's a later position. Fly to D2 and
     reload: Moves is 2, and the later moves are gone for good.
   - Moves that Restart has cleared "for good" come back in the same way. In `?tent=19`, fly E5, D4
     and D2. Go to `?tent=19&grade=easy` by the address bar, press Medium and Restart, and then Back
     twice. Moves is 3, where it should be 0, and a flight to E1 keeps all four moves.
2. **For up to a minute after the clock jumps to a new date, "Tonight's tent" is last night's.** A
   player would meet this on waking a laptop that slept with the page open. No real sleep was tried:
   the page's clock was moved on, and its timers weren't.
   - *Input:* open `?tent=4` at 12:00:00 on 1 March 2027, and move the clock to 08:00 on 2 March.
     Three seconds later, press "Trail" and then "Tonight's tent".
   - *Right:* tent 20270302, since README.md has tonight's go "by the player's own date".
   - *Seen:* tent 20270301 opens, headed "Tonight's tent". The heading changed to "1 March 2027" 55
     seconds later, with no other word. Escaping that tent marks no night, even if it's still headed
     "Tonight's tent" at the last move, so a player who trusts the link can lose their run.
   - Changing the time zone from UTC to Auckland at that noon also leaves the link on 20270301. The
     logbook has the right date at once, and after it's been opened, so does "Trail".

### For the owner to decide

README.md rules out neither of these. The five in the review above are still open too.

1. **The card's buttons work before it can be seen.** It's invisible for 0.9 seconds after an escape.
   In tent 20270301 on its night, fly D3, D2, C1 and D2, point above D1, and press Enter twice, 0.15
   seconds apart. A wild tent opens. The stars and the night are saved, but Back opens the tent fresh,
   so that escape can't be shared. A click on the unseen "Next tent" works too. Holding Enter is safe.
2. **Phones that are smaller than README.md's two fare badly.** On its side at 667 by 375, a square
   is 25 pixels wide, against 44 at 844 by 390, with empty space below the board. The card then opens
   with its stars scrolled out of sight. At 568 by 320 a square is 15. Upright at 320 by 568, the page
   is 22 pixels too wide, which cuts into column H, Par and the button for "How to play".

### Tried, with nothing wrong

- **The panel's sentences** about swats, the zipper and the lights, against what the drawing then
  did, for about 9,700 moves in the 108 tents of `numbers.txt`. Each was also undone. In the browser,
  all 108 have that file's par, mosquito, heads and hands.
- **Leaving and coming back:** stars, nights and the sound's setting after Back to an earlier page,
  Back into a showing or a half-built Hard tent, quick runs of Back and Forward through the grades,
  and closing a tab as soon as the mosquito is out.
- **Other input and screens:** keys after the focused button is disabled or gone, Caps Lock, the
  logbook's keys across a new year, "Show me" and Undo after an escape, a swipe or a turn of the phone
  between two taps, forced colors, and overflow of the page and its dialogs at 15 other sizes.
