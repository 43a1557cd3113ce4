# Reviews

## 9 January 2027, after "Take over" (at 8aeaf3e)

**No bug was found.** All of this was tried on the built page in Chromium. Phones and touch were
emulated.

- **The rules,** against a separate model that reads the tent from the drawing. Random walks through
  the trail and 28 nights in each grade agreed on par, dots, hands, the pull, lights, hints and about
  23,500 previews, and every camper's first line fitted at 390 by 740. Another 25 Easy tents had no
  dead end, and 25 Hard ones had no escape in which one camper does all the dragging. A hint 200
  moves into a dead end took under 0.1 seconds.
- **Taking over,** by button, key and touch: before the first move, and then with a second showing,
  Undo, Restart, a reload or a flight out of tonight's tent. Also a change of grade during a showing,
  double clicks and taps, held keys, and keys behind each dialog.
- **Saves and dates:** 12 odd or damaged saves, full storage, two tabs with one of them frozen, 17 odd
  addresses, 11 browser languages, and midnight in Kiritimati and Kathmandu.

### For the owner to decide

README.md allows each of these, but each could cost a player something. The first four begin in tent
19, after the player's own moves E5, D4 and D2.

1. **A game that was taken over is lost on a reload, and earns nothing.** Press "Show me", and take
   over after its first move. A reload gives D2 and Moves 3. Flying out earns no stars, and in
   tonight's tent marks no night. The page says so, and it's README.md's open question.
2. **Going back to the start of that game erases the player's own moves, with no warning.** Take over
   after the first move and press Undo once, or fly out and press "Play again". The three kept moves
   are gone for good, though they weren't on the board. The advice itself says to restart. Until
   then only a reload or a visit to another tent brings them back, and the page doesn't say that.
3. **Taking over before the first move hides those moves, and R then doesn't clear them.** The board
   looks fresh, with Moves 0 and Restart disabled. Press R and reload: Moves is 3 again.
4. **Ending a showing can run on into the player's own moves, and there's no redo.** Hold Z during a
   showing: it ends, and all three moves are undone and no longer kept. Holding R is guarded against
   that. On a phone, two taps half a second apart on the right half of "Let me try" press Restart,
   which takes its place. Quicker double taps and double clicks are safe.
5. **A Hard tent can be slow on a phone.** With the processor slowed four times, 7 of January 2027's
   31 Hard nights took over two seconds to load. Tent 20270108 took 7.7.
