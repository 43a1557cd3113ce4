// What's kept of a tent, through reloads and visits to other tents.
import random
import test_tabs { css, wait }
import ./helpers {
  advice, fly, hands, is_at, moves, muted, open_page, reload, save, saved_text, stars_shown, visit,
}
import ./rules/grid { Square }
import ./rules/puzzle { Puzzle }
import ./rules/solver { shortest_escape }
import ./rules/tent { Tent }
import ./rules/trail { build }
import ./rules/whine { flights, whine }

with test_tabs

test "a half-solved tent comes back as it was left, and opens fresh once it's been escaped" {
  set_time_limit(120s)
  tab = open_page("/?tent=19", [muted])
  fly(tab, "E5 D4 D2")
  reload(tab)
  expect is_at(tab, "D2", 3) and hands(tab) == ["D1", "D3", "C2", "G5"]
  expect tab.count(css(".moved, .ripple")) == 0
  tab.click("Trail")
  tab.click("Tent 3, 0 stars")
  wait(1s)
  expect tab.texts(css("hgroup p")) == ["Tent 3"] and moves(tab) == "0"
  tab.back()
  wait(1s)
  expect is_at(tab, "D2", 3) and hands(tab) == ["D1", "D3", "C2", "G5"]
  tab.click("Undo")
  expect is_at(tab, "D4", 2)
  fly(tab, "D2 E1 G1 H2 G1 F0")
  expect moves(tab) == "8" and stars_shown(tab) == 3
  reload(tab)
  expect is_at(tab, "D4", 0) and stars_shown(tab) == 3
}

test "a swatted mosquito comes back swatted, and Undo goes back to the start" {
  tab = open_page("/?tent=1", [muted])
  fly(tab, "E1 F1")
  reload(tab)
  expect advice(tab).starts_with("Swatted!") and tab.count(css(".mosquito.swatted")) == 1
  for _ in 0..2 { tab.click("Undo") }
  expect is_at(tab, "F2", 0) and tab.is_disabled("Undo")
}

test "of two tabs on one tent, the latest to change it is kept" {
  (first, second) = (open_page("/?tent=1", [muted]), open_page("/?tent=1", [muted]))
  fly(first, "E1")
  fly(second, "G1")
  fly(first, "C1")

  // None of these is a change.
  second.click("Show me")
  second.press("r")
  reload(second)
  expect is_at(second, "C1", 2)
}

test "kept moves that can't be used are dropped, and nothing else is" {
  set_time_limit(120s)
  tab = open_page("/?tent=4", [muted])
  save(tab, "progress", `{"best":[[1,1]]}`)
  fly(tab, "B1")
  (e1, c1, b0) = (`{"column":4,"row":0}`, `{"column":2,"row":0}`, `{"column":1,"row":-1}`)
  flights = each("{e1},", "{e1},7", "{e1},{b0}", "{e1},{c1},{b0}")
  save(tab, "moves.1", "\{\"flights\":[{flights}]}")
  visit(tab, "/?tent=1")
  expect is_at(tab, "F2", 0) and stars_shown(tab) == 1
  expect saved_text(tab, "moves.1") is none
  visit(tab, "/?tent=4")
  expect is_at(tab, "B1", 1)
}

test "with no room to store a move, the game plays on, and no older position comes back" {
  tab = open_page("/?tent=1", [muted])
  fly(tab, "G1")
  tab.set_storage_full(true)
  fly(tab, "E1 C1")
  tab.click("Show me")
  tab.press("z")
  expect is_at(tab, "C1", 3)
  reload(tab)
  expect is_at(tab, "F2", 0)
  fly(tab, "E1 C1 B0")
  expect tab.count(css(".ending .earned")) == 3
}

// These two tents are among the quickest to build.
const tents = [1, 31]

type Either = Int where 0 <= it <= 1
type Deed = move | escape | undo | restart | watch | take_over | reload | other_tent

// Moves come up more often than the rest, so that there's usually something to lose.
const deeds: List<Deed> = Deed.all + [Deed.move, Deed.move, Deed.move, Deed.take_over]

// A plain model of one tab. `tent` is a place in `tents`, and `shown` is how many of the route's
// moves were made by a showing.
data Seat { tent: Either = 0, route: List<Square> = [], shown: Int = 0, is_watching: Bool = false }

fn after(puzzle: Puzzle, route: [Square]) -> Tent {
  var tent = copy puzzle.start
  for to in route { tent = whine(tent, to) }
  tent
}

// Loading a page is slow, so this takes a few long walks, and not many short ones.
test "whatever two tabs do, a tent has just its player's latest moves and stars" {
  set_time_limit(120s)
  var rng = random.new(each(0..10))
  puzzles = tents.map(number => build(number))
  tabs = [open_page("/?tent=1", [muted]), open_page("/?tent=1", [muted])]
  var seats = [Seat {}, Seat {}], best = [0, 0]
  var kept: List<List<Square>> = [[], []]
  for _ in 0..60 {
    (who, deed) = (rng.below(2), deeds[rng.below(deeds.size)])
    tab = tabs[who]
    edit seat = seats[who]
    puzzle = puzzles[seat.tent]
    now = after(puzzle, seat.route)
    before = copy seat.route
    match deed {
      :move | :escape if seat.is_watching => tab.click(css("#square-4-0"))
      :move => if flights(now).get(rng.below(8)) is some(to) {
        fly(tab, to.name())
        seat.route.push(to)
      }
      :escape => for to in shortest_escape(now) else [] {
        fly(tab, to.name())
        seat.route.push(to)
      }
      :undo | :restart => {
        tab.press(if deed is :undo { "z" } else { "r" })
        if not seat.is_watching {
          seat.route.truncate(if deed is :undo { max(before.size - 1, 0) } else { 0 })
          seat.shown = min(seat.shown, seat.route.size)
        }

        seat.is_watching = false
      }
      :watch => {
        if not seat.is_watching { tab.click("Show me") }
        wait(if rng.below(2) == 0 { 20s } else { 1s })
        seat.is_watching = true
      }
      :take_over => {
        if not seat.is_watching {
          tab.click("Show me")
          wait(1s * rng.below(5))
        }

        shown = moves(tab).to_int() else panic("Moves is a number")
        tab.press("t")
        seat.is_watching = shown == puzzle.escape.size
        if not seat.is_watching { seat = Seat { ..seat, route: puzzle.escape[..shown], shown } }
      }
      :reload | :other_tent => {
        tent: Either = if deed is :reload { seat.tent } else { 1 - seat.tent }
        visit(tab, "/?tent={tents[tent]}")
        seat = Seat { tent, route: kept[tent] }
      }
    }

    if seat.route != before and seat.shown == 0 and deed is not :take_over | :reload | :other_tent {
      is_out = seat.route.any(to => not to.is_inside())
      kept[seat.tent] = if is_out { [] } else { seat.route }
      over = seat.route.size - puzzle.escape.size
      if is_out { best[seat.tent] = max(best[seat.tent], max(3 - over, 1)) }
    }

    wait(1s)
    here = seat.route.last() else puzzles[seat.tent].start.mosquito
    expect seat.is_watching or is_at(tab, here.name(), seat.route.size)
    expect stars_shown(tab) == best[seat.tent] and tab.is_visible("Let me try") == seat.is_watching
  }
}
