import test_tabs { BrowserTab, css, open_tab, wait }
import ../helpers { fly, moves, muted, open_page, press_on_card, save, stars_shown, whole_trail }

with test_tabs

fn tent_name(tab: BrowserTab) -> List<Text> { tab.texts(css("hgroup > *")) }

fn ending(tab: BrowserTab) -> (List<Text>, Int) {
  (tab.texts(css(".ending p")), tab.count(css(".ending .earned")))
}

test "an escape earns stars by how it compares with par, and a worse one takes none away" {
  tab = open_page("/?tent=1")
  fly(tab, "G2 F2 E1 C1 B0")
  expect ending(tab) == (["Out in 5 moves, 1 over par."], 1)
  press_on_card(tab, "Play again")
  fly(tab, "E1 C1 D0")
  expect ending(tab) == (["Out in 3 moves, which beats par."], 3)
  expect tab.texts(css(".ending h2")) == ["A perfect getaway!"]
  press_on_card(tab, "Play again")
  fly(tab, "G1 E1 C1 C0")
  expect ending(tab) == (["Out in 4 moves, level with par. There's a way in 3."], 2)
  expect tab.texts(css(".ending h2")) == ["Fresh air!"]
  expect stars_shown(tab) == 3
}

test "stars are kept, and a new visit begins at the first tent that's left" {
  set_time_limit(120s)
  tab = open_page("/")
  fly(tab, "G1 E1 C1 B0")
  expect tent_name(tab) == ["The Backyard", "Tent 1"]
  press_on_card(tab, "Next tent")
  wait(1s)
  expect tent_name(tab) == ["The Backyard", "Tent 2"] and moves(tab) == "0"
  fly(tab, "H2 G1 H2 H0")

  later = open_page("/")
  expect tent_name(later) == ["The Backyard", "Tent 3"]
  later.click("Trail")
  expect later.texts(css("#star-total")) == ["5 of 54 stars"]
  expect later.is_visible("Tent 1, 2 stars") and later.is_visible("Tent 2, 3 stars")
  later.click("Tent 10, 0 stars")
  wait(1s)
  expect tent_name(later) == ["Bear Creek", "Tent 10"] and later.count(css("dialog")) == 0
}

// The tests' clock starts at 09:00 UTC on 1 March 2027, when it's still February in Honolulu.
test "someone who has finished the trail begins at tonight's tent, by their own date" {
  set_time_limit(120s)
  (zone, expected) = each(("UTC", "Tent 20270301"), ("Pacific/Honolulu", "Tent 20270228"))
  tab = open_page("/", [("progress", whole_trail())], zone: zone)
  expect tent_name(tab) == ["Tonight's tent", expected]
  tab.click("Trail")
  expect tab.texts(css("#star-total")) == ["18 of 54 stars"]
}

test "tonight's stars are shown on the map, apart from the trail's" {
  set_time_limit(120s)
  tab = open_page("/?tent=20270301")
  fly(tab, "D3 D2 C1 E1 D0")
  tab.visit("/?tent=1")
  tab.click("Trail")
  expect tab.count(css(".wild .earned")) == 3 and tab.texts(css("#star-total")) == ["0 of 54 stars"]
}

test "tabs that are played side by side keep each other's stars" {
  set_time_limit(120s)
  (quick, other, slow) = (open_page("/?tent=1"), open_page("/?tent=2"), open_page("/?tent=1"))
  fly(quick, "E1 C1")
  fly(other, "H2 G1 H2")
  fly(slow, "G2 F2 E1 C1")
  fly(quick, "D0")
  fly(other, "H0")
  fly(slow, "B0")
  for tab in [quick, other, slow] {
    tab.click("Trail")
    expect tab.is_visible("Tent 1, 3 stars") and tab.is_visible("Tent 2, 3 stars")
    expect tab.texts(css("#star-total")) == ["6 of 54 stars"]
  }
}

test "a swat earns nothing" {
  tab = open_page("/?tent=1")
  fly(tab, "F1")
  expect tab.count(css(".earned")) == 0 and tab.count(css(".ending")) == 0
}

test "leaving a tent while it's being built doesn't bring it back" {
  set_time_limit(120s)
  tab = open_tab("/?tent=18")
  tab.click("Trail")
  tab.click("Tent 1, 0 stars")
  wait(5s)
  expect tent_name(tab) == ["The Backyard", "Tent 1"] and tab.count(css(".head")) == 1
}

// Stars go to the tent in the address, so the old board mustn't be left there to be played.
test "the tent that was left can't be escaped while the next is being built" {
  set_time_limit(120s)
  tab = open_page("/?tent=1", [muted])
  fly(tab, "E1 C1")
  tab.click("Trail")
  tab.click("Tent 14, 0 stars")
  expect tab.is_visible("Pitching the tent…") and tab.count(css(".flyable")) == 0
}

test "the panel has the stars of the tent that's being played" {
  tab = open_page("/?tent=2", [muted])
  save(tab, "progress", `{"best":[[1,3],[2,1]]}`)
  expect stars_shown(tab) == 1
}

test "there's a tent for tonight, another for tomorrow, and any number in the wild" {
  set_time_limit(480s)
  tab = open_page("/?tent=1")
  tab.click("Trail")
  tab.click("Tonight's tent")
  wait(1s)
  expect tent_name(tab)[0] == "Tonight's tent"
  wait(25h)
  expect tent_name(tab)[0] == "1 March 2027"

  yesterday = tab.address()
  tab.click("Trail")
  tab.click("Surprise me")
  wait(1s)
  expect tent_name(tab)[0] == "In the wild" and tab.address() != yesterday
}

test "an address that names no tent, or a damaged save, starts at the beginning" {
  number = each("0", "-3", "abc", "100000000", "99999999999999999999")
  tab = open_page("/?tent={number}", [("progress", `{"best": {"1": 9}}`)])
  expect tent_name(tab) == ["The Backyard", "Tent 1"]
}

// The save above isn't even in the right form. These are, apart from the first tent's stars.
test "a save is believed only if its stars could have been earned" {
  (stars, expected) = each((3, "Tent 2"), (4, "Tent 1"), (0, "Tent 1"))
  tab = open_page("/", [("progress", "\{\"best\":[[1,{stars}]]}")])
  expect tent_name(tab) == ["The Backyard", expected]
}

test "the last tent of the trail leads into the wild" {
  set_time_limit(120s)
  tab = open_page("/?tent=18")
  fly(tab, "E5 G5 H4 H2 G1 E1 D1 E1 D0")
  expect ending(tab).0[1].starts_with("That's the end of the trail")
  press_on_card(tab, "Find a wild tent")
  wait(5s)
  expect tent_name(tab)[0] == "In the wild" and moves(tab) == "0"
}

test "choosing the tent that's being played keeps its moves, even if the address didn't name it" {
  tab = open_page("/")
  fly(tab, "E1")
  tab.click("Trail")
  tab.click("Tent 1, 0 stars")
  wait(1s)
  expect tent_name(tab) == ["The Backyard", "Tent 1"] and moves(tab) == "1"
}

test "Back returns to the tent that the visit began with, once that's been escaped" {
  set_time_limit(120s)
  tab = open_page("/")
  fly(tab, "E1 C1 D0")
  press_on_card(tab, "Next tent")
  wait(1s)
  fly(tab, "H2")
  tab.back()
  wait(1s)
  expect tent_name(tab) == ["The Backyard", "Tent 1"]
}

// These two tents are the quickest to build.
type Quick = Int where it == 1 or it == 4
type Errand = choose(Quick) | make_a_move | escape | back
type Errands = List<Errand> where it.size <= 8

const escapes = ["E1 C1 D0", "B1 D1 F1 E0"]

fn run_errand(tab: BrowserTab, errand: Errand) {
  route = escapes[if tent_name(tab)[1] == "Tent 1" { 0 } else { 1 }]
  match errand {
    :choose(number) => {
      tab.click("Trail")
      tab.click(css(".tent[href='?tent={number}']"))
    }
    :make_a_move => if moves(tab) == "0" { fly(tab, route.cut(' ').0) }
    :escape => {
      tab.press("r")
      fly(tab, route)
    }
    :back => if tab.address() != "/" { tab.back() }
  }

  wait(1s)
}

test "in a visit, an address keeps its tent, and a tent its unfinished moves" (errands: Errands) {
  set_time_limit(120s)
  tab = open_page("/", [muted])
  var tent_at = Map<Text, Text>()
  tent_at["/"] = "Tent 1"
  for number in [1, 4] { tent_at["/?tent={number}"] = "Tent {number}" }
  var unfinished = Map<Text, Text>()
  for errand in errands {
    (tent_before, moves_before) = (tent_name(tab), moves(tab))
    unfinished[tent_before[1]] = if tab.count(css(".ending")) == 0 { moves_before } else { "0" }
    run_errand(tab, errand)
    expect tent_at.get(tab.address()) == tent_name(tab)[1]
    if errand is :choose(_) | :back {
      kept = unfinished.get(tent_name(tab)[1]) else "0"
      expect moves(tab) == if tent_name(tab) == tent_before { moves_before } else { kept }
    }
  }
}
