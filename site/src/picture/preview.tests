// What a look finds out is proved. These tests check that it's drawn in the right places.
import test_tabs { BrowserTab, css }
import ../helpers { fly, muted, open_page }
import ../rules/swings { swings }
import ../rules/trail { build }
import ../rules/whine { flights, whine }

with test_tabs

// Whether the elements that match are on just these squares, one on each.
fn is_drawn_on(tab: BrowserTab, selector: Str, squares: [Square]) -> Bool {
  tab.count(css(selector)) == squares.size
    and squares.all(square => tab.count(css("{selector}[transform='{at(square)}']")) == 1)
}

test "along an escape, each dot and each part of its preview is on its own square" {
  set_time_limit(120s)
  number = each(10, 21)
  puzzle = build(number)
  tab = open_page("/?tent={number}", [muted])
  var tent = copy puzzle.start
  for step in puzzle.escape {
    expect is_drawn_on(tab, ".flight", flights(tent))
    for to in flights(tent) {
      tab.hover("Fly to {to.name()}")
      expect is_drawn_on(tab, ".scene .ghost", [to]) and is_drawn_on(tab, ".earshot", [to])
      expect tab.count(css(".landing")) == swings(tent, to).size
      for swing in swings(tent, to) {
        (owner, shoulder) = (".camper-{swing.who}", tent.campers[swing.who].arm.shoulder)
        expect is_drawn_on(tab, "{owner} > .landing", [swing.hand])
        expect is_drawn_on(tab, "{owner}.reach", swing.reachable)
        expect tab.attribute(css("{owner} > .path"), "d") == path_between(shoulder, swing.hand)
      }
    }

    fly(tab, step.name())
    tent = whine(tent, step)
  }
}

expect path_between(Square { column: 2, row: 2 }, Square { column: 2, row: 0 }) == "M250 211L250 89"
