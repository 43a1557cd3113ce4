// Which tent an address opens, and where Back leads.
import test_tabs { BrowserTab, css, wait }
import ./helpers { fly, moves, muted, open_page, press_on_card, tent_name, whole_trail }

with test_tabs

test "the address chooses the tent" {
  set_time_limit(120s)
  tab = open_page("/?tent=17")
  expect tab.texts(css("aside h2")) == ["The Summit"] and tab.texts(css("#par")) == ["9"]
  expect tab.count(css(".head")) == 4 and tab.count(css(".flashlight")) == 2
}

test "a bad address says so and opens what a bare one would, which says nothing" {
  query = each(
    "",
    "?tent=abc",
    "?tent=0",
    "?tent=4242&grade=brutal",
    "?tent=5&grade=hard",
    "?grade=hard",
    "?tent=5&grade=medium",
  )
  tab = open_page("/{query}", [muted])
  expect tab.texts(css("hgroup p")) == ["Tent 1"]
  expect tab.screen().contains("There's no such tent.") == (query != "")
}

test "an address that names no tent, or a damaged save, starts at the beginning" {
  number = each("0", "-3", "abc", "100000000", "99999999999999999999")
  tab = open_page("/?tent={number}", [("progress", `{"best": {"1": 9}}`)])
  expect tent_name(tab) == ["The Backyard", "Tent 1"]
}

test "stars are kept, and a new visit begins at the first tent that's left" {
  set_time_limit(120s)
  tab = open_page("/")
  fly(tab, "G1 E1 C1 B0")
  expect tent_name(tab) == ["The Backyard", "Tent 1"]
  press_on_card(tab, "Next tent")
  wait(1s)
  expect tent_name(tab) == ["The Backyard", "Tent 2"] and moves(tab) == "0"
  fly(tab, "H2 G1 H2 H0")

  later = open_page("/")
  expect tent_name(later) == ["The Backyard", "Tent 3"]
  later.click("Trail")
  expect later.texts(css("#star-total")) == ["5 of 54 stars"]
  expect later.is_visible("Tent 1, 2 stars") and later.is_visible("Tent 2, 3 stars")
  later.click("Tent 10, 0 stars")
  wait(1s)
  expect tent_name(later) == ["Bear Creek", "Tent 10"] and later.count(css("dialog")) == 0
}

// The tests' clock starts at 09:00 UTC on 1 March 2027, when it's still February in Honolulu.
test "someone who has finished the trail begins at tonight's tent, by their own date" {
  set_time_limit(120s)
  (zone, expected) = each(("UTC", "Tent 20270301"), ("Pacific/Honolulu", "Tent 20270228"))
  tab = open_page("/", [("progress", whole_trail())], zone: zone)
  expect tent_name(tab) == ["Tonight's tent", expected]
  tab.click("Trail")
  expect tab.texts(css("#star-total")) == ["18 of 54 stars"]
}

test "choosing the tent that's being played keeps its moves, even if the address didn't name it" {
  tab = open_page("/")
  fly(tab, "E1")
  tab.click("Trail")
  tab.click("Tent 1, 0 stars")
  wait(1s)
  expect tent_name(tab) == ["The Backyard", "Tent 1"] and moves(tab) == "1"
}

test "Back returns to the tent that the visit began with, once that's been escaped" {
  set_time_limit(120s)
  tab = open_page("/")
  fly(tab, "E1 C1 D0")
  press_on_card(tab, "Next tent")
  wait(1s)
  fly(tab, "H2")
  tab.back()
  wait(1s)
  expect tent_name(tab) == ["The Backyard", "Tent 1"]
}

// These two tents are the quickest to build.
type Quick = Int where it == 1 or it == 4
type Errand = choose(Quick) | make_a_move | escape | back
type Errands = List<Errand> where it.size <= 8

const escapes = ["E1 C1 D0", "B1 D1 F1 E0"]

fn run_errand(tab: BrowserTab, errand: Errand) {
  route = escapes[if tent_name(tab)[1] == "Tent 1" { 0 } else { 1 }]
  match errand {
    :choose(number) => {
      tab.click("Trail")
      tab.click(css(".tent[href='?tent={number}']"))
    }
    :make_a_move => if moves(tab) == "0" { fly(tab, route.cut(' ').0) }
    :escape => {
      tab.press("r")
      fly(tab, route)
    }
    :back => if tab.address() != "/" { tab.back() }
  }

  wait(1s)
}

test "in a visit, an address keeps its tent, and a tent its unfinished moves" (errands: Errands) {
  set_time_limit(120s)
  tab = open_page("/", [muted])
  var tent_at = Map<Text, Text>()
  tent_at["/"] = "Tent 1"
  for number in [1, 4] { tent_at["/?tent={number}"] = "Tent {number}" }
  var unfinished = Map<Text, Text>()
  for errand in errands {
    (tent_before, moves_before) = (tent_name(tab), moves(tab))
    unfinished[tent_before[1]] = if tab.count(css(".ending")) == 0 { moves_before } else { "0" }
    run_errand(tab, errand)
    expect tent_at.get(tab.address()) == tent_name(tab)[1]
    if errand is :choose(_) | :back {
      kept = unfinished.get(tent_name(tab)[1]) else "0"
      expect moves(tab) == if tent_name(tab) == tent_before { moves_before } else { kept }
    }
  }
}
