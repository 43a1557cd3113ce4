import test_tabs { BrowserTab, css, wait }
import ./helpers {
  escape, fly, moves, muted, open_page, press_on_card, reload, route_out, save, saved_text,
  stars_shown, tent_name, visit, warnings,
}

with test_tabs

fn first_three_tents(tab: BrowserTab) -> List<Text> {
  tab.click("Trail")
  found = List.filled_by(
    3,
    at => tab.attribute(css(".tent[href='?tent={at + 1}']"), "aria-label") else "",
  )
  tab.press("escape")
  found
}

test "a swat earns nothing" {
  tab = open_page("/?tent=1")
  fly(tab, "F1")
  expect tab.count(css(".earned")) == 0 and tab.count(css(".ending")) == 0
}

test "tabs that are played side by side keep each other's stars" {
  set_time_limit(120s)
  (quick, other, slow) = (open_page("/?tent=1"), open_page("/?tent=2"), open_page("/?tent=1"))
  fly(quick, "E1 C1")
  fly(other, "H2 G1 H2")
  fly(slow, "G2 F2 E1 C1")
  fly(quick, "D0")
  fly(other, "H0")
  fly(slow, "B0")
  for tab in [quick, other, slow] {
    tab.click("Trail")
    expect tab.is_visible("Tent 1, 3 stars") and tab.is_visible("Tent 2, 3 stars")
    expect tab.texts(css("#star-total")) == ["6 of 54 stars"]
  }
}

// These saves are in the right form, apart from the first tent's stars.
test "a save is believed only if its stars could have been earned" {
  (stars, expected) = each((3, "Tent 2"), (4, "Tent 1"), (0, "Tent 1"))
  tab = open_page("/", [("progress", "\{\"best\":[[1,{stars}]]}")])
  expect tent_name(tab) == ["The Backyard", expected]
}

test "one bad entry in a save costs no other tent its stars, even after the next escape" {
  set_time_limit(120s)
  kept: List<Text> = ["Tent 1, 3 stars", "Tent 2, 0 stars", "Tent 3, 2 stars"]
  tab = open_page("/", [muted, ("progress", `{"best":[[1,3],[2,7],[3,2]]}`)])
  expect tab.texts(css("hgroup p")) == ["Tent 2"] and tab.address() == "/"
  expect warnings(tab, "stars") == 1 and first_three_tents(tab) == kept

  visit(tab, "/?tent=19")
  fly(tab, "E5 D4 D2 E1 G1 H2 G1 F0")
  reload(tab)
  expect first_three_tents(tab) == kept and stars_shown(tab) == 3
}

test "a save that can't be read at all is reported, and the trail begins again" {
  tab = open_page("/", [muted, ("progress", `{"best":[[1,3],[3,2`)])
  expect warnings(tab, "stars") == 1
  expect tab.texts(css("hgroup p")) == ["Tent 1"] and tab.count(css(".earned")) == 0
  expect saved_text(tab, "progress.unread") == `{"best":[[1,3],[3,2`
  reload(tab)
  expect warnings(tab, "stars") == 0
}

test "a save that's damaged during a visit is reported before an escape is saved over it" {
  tab = open_page("/?tent=1", [muted])
  is_heard = each(true, false)
  save(tab, "progress", `{"best":[[2,7],[3,2]]}`, is_heard: is_heard)
  fly(tab, "E1 C1 B0")
  expect warnings(tab, "stars") == 1
  expect first_three_tents(tab) == ["Tent 1, 3 stars", "Tent 2, 0 stars", "Tent 3, 2 stars"]
}

test "a damaged save that can't be mended still shows its good stars, and is reported once" {
  tab = open_page("/?tent=1", [muted])
  save(tab, "progress", `{"best":[[2,7],[3,2]]}`)
  tab.set_storage_full(true)
  reload(tab)
  expect warnings(tab, "stars") == 1 and first_three_tents(tab)[2] == "Tent 3, 2 stars"
  tab.click("Dismiss")
  fly(tab, "E1 C1 B0")
  wait(1s)
  expect warnings(tab, "stars") == 0
}

const bad_entries = [
  "[2,7]", "[1,0]", "[0,3]", "[100000000,1]", "[3,2.5]", `["1",3]`, "[2]", "[2,3,1]", "[3,null]",
  "null", "3", `"\ud800"`, `{"1":3,"1":3}`, "[1,1e999]", "[99999999999999999999,1]", "[[1,3]]",
]

// With only three tents, some are often named twice.
type OneToThree = Int where 1 <= it <= 3
type Fault = Int where 0 <= it < bad_entries.size
type Entry = good(tent: OneToThree, stars: OneToThree) | bad(Fault)
type Entries = List<Entry> where it.size <= 6

fn written(entry: Entry) -> Text {
  match entry {
    :good(tent, stars) => "[{tent},{stars}]"
    :bad(fault) => bad_entries[fault]
  }
}

fn labels(stars: [Int]) -> List<Text> {
  List.filled_by(stars.size, at => "Tent {at + 1}, {stars[at].with_noun("star", "stars")}")
}

test "whatever else a save holds, its good stars last, and a loss is told once" (entries: Entries) {
  set_time_limit(120s)
  var best = [0, 0, 0]
  for entry in entries {
    if entry is :good(tent, stars) { best[tent - 1] = max(best[tent - 1], stars) }
  }

  tab = open_page("/?tent=1", [
    muted,
    ("progress", "\{\"best\":[{entries.map(written).join(",")}]}"),
  ])
  told = Int(entries.any(entry => entry is :bad(_)))
  expect warnings(tab, "stars") == told and first_three_tents(tab) == labels(best)

  // This escape is worth one star.
  fly(tab, "G2 F2 E1 C1 B0")
  best[0] = max(best[0], 1)
  expect warnings(tab, "stars") == told
  reload(tab)
  expect warnings(tab, "stars") == 0 and first_three_tents(tab) == labels(best)
}

test "each grade of a number has its own stars and kept moves" {
  set_time_limit(120s)
  tab = open_page("/?tent=21&grade=easy", [muted, ("progress", `{"best":[[21,1]]}`)])
  expect tab.texts(css("#par")) == ["5"] and stars_shown(tab) == 0
  escape(tab, :easy, 21)
  press_on_card(tab, "Play again")
  fly(tab, route_out(:easy, 21)[0])

  visit(tab, "/?tent=21&grade=hard")
  expect moves(tab) == "0" and stars_shown(tab) == 0
  route = route_out(:hard, 21)
  fly(tab, "{route[0]} {route[1]}")
  for (query, kept, earned) in [("", "0", 1), ("&grade=easy", "1", 3), ("&grade=hard", "2", 0)] {
    visit(tab, "/?tent=21{query}")
    expect moves(tab) == kept and stars_shown(tab) == earned
  }

  fly(tab, route[2..].join(" "))
  expect saved_text(tab, "progress.hard") == `{"best":[[21,3]]}`
  expect saved_text(tab, "progress") == `{"best":[[21,1]]}`
}

test "damage to the stars of several grades is told once, and costs no good ones" {
  tab = open_page("/?tent=1", [muted, ("progress", `{"best":[[1,2]]}`)])
  save(tab, "progress.easy", `{"best":[[20,7],[21,1]]}`)
  save(tab, "progress.hard", `{"best":[[21,`)
  for told in [1, 0] {
    visit(tab, "/?tent=21&grade=easy")
    expect warnings(tab, "stars") == told and stars_shown(tab) == 1
    expect first_three_tents(tab)[0] == "Tent 1, 2 stars"
  }
}
