// The keys and the texts that the page saves, which older and newer pages have to agree on.
import test_tabs { css }
import ./helpers {
  begin_at, fly, is_at, open_page, press_grade, reload, saved_names, saved_text, stars_shown, visit,
  warnings,
}

with test_tabs

test "damaged stars and a damaged night are each told of once, and set aside" {
  begin_at("2027-03-10T12:00:00Z")
  stars = `{"best":[[1,2],[2,7]]}`
  tab = open_page("/?tent=1", [
    ("progress", stars),
    ("night.2027-03-09", "on time"),
    ("night.2027-03-08", "on"),
  ])
  expect stars_shown(tab) == 2 and warnings(tab, "stars") == 1 and warnings(tab, "nights") == 1
  expect saved_text(tab, "progress") == `{"best":[[1,2]]}`
  expect saved_text(tab, "progress.unread") == stars
  expect saved_text(tab, "unread-night.2027-03-08") == "on"
  expect saved_text(tab, "night.2027-03-08") is none
  reload(tab)
  expect warnings(tab, "stars") == 0 and warnings(tab, "nights") == 0
  tab.click("Logbook")
  expect tab.texts(css("#run")) == ["1"]
}

const two_grades_begun: List<(Str, Str)> = [
  ("grade", `"hard"`),
  ("moves.20270109.easy", `{"flights":[{"column":2,"row":1}]}`),
  ("moves.20270109.hard", `{"flights":[{"column":5,"row":4}]}`),
]

test "a move in each of two grades saves just those moves and the last grade" {
  set_time_limit(120s)
  begin_at("2027-03-10T12:00:00Z")
  tab = open_page("/?tent=20270109")
  press_grade(tab, "Easy")
  fly(tab, "C2")
  press_grade(tab, "Hard")
  fly(tab, "F5")
  expect saved_names(tab).size == two_grades_begun.size
  for (name, text) in two_grades_begun { expect saved_text(tab, name) == text }
}

test "a browser that's given only those has both moves and the grade" {
  set_time_limit(120s)
  begin_at("2027-03-10T12:00:00Z")
  tab = open_page("/?tent=20270109&grade=easy", two_grades_begun)
  expect is_at(tab, "C2", 1)
  visit(tab, "/?tent=20270109&grade=hard")
  expect is_at(tab, "F5", 1)
  tab.click("Trail")
  expect tab.attribute("Tonight's tent", "href") == "?tent=20270310&grade=hard"
}
