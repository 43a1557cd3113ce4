import test_tabs { BrowserTab, css, wait }
import ../helpers { begin_at, escape, fly, muted, open_page, opened, press_grade, save }
import ../rules/trail

with test_tabs

// The run and the longest run, and then the days of this month that are marked.
fn logged(tab: BrowserTab) -> Text {
  tab.click("Logbook")
  found = "{tab.texts(css("#run, #longest")).join(" ")} [{tab.texts(css(".on-time b")).join(" ")}]"
  tab.press("escape")
  found
}

fn open_night(tab: BrowserTab, day: Int) {
  tab.click("Logbook")
  tab.click(css("#night-{day}"))
  wait(5s)
}

fn month(tab: BrowserTab) -> Text { tab.texts(css("#month")).join("") }

fn label(tab: BrowserTab, day: Int) -> Text { tab.name_of(css("#night-{day}")) }

test "a run grows night by night, ends at a missed night, and isn't mended by a late escape" {
  set_time_limit(480s)
  tab = open_page("/?tent=20270301", [muted])
  tab.click("Show me")
  wait(20s)
  expect logged(tab) == "0 0 []"
  tab.click("Let me try")
  fly(tab, "D3 D2 C1 D2 D0")
  expect tab.count(css(".ending .earned")) == 3 and logged(tab) == "1 1 [1]"
  press_grade(tab, "Easy")
  escape(tab, :easy, 20270301)
  expect logged(tab) == "1 1 [1]"
  press_grade(tab, "Medium")

  wait(24h)
  expect logged(tab) == "1 1 [1]"
  open_night(tab, 2)
  fly(tab, "D4 E3 E2 F1 H1 F1 E0")
  expect logged(tab) == "2 2 [1 2]"
  wait(24h)
  expect logged(tab) == "2 2 [1 2]"
  wait(24h)
  expect logged(tab) == "0 2 [1 2]"

  open_night(tab, 3)
  escape(tab, :medium, 20270303)
  expect logged(tab) == "0 2 [1 2]"
  open_night(tab, 4)
  escape(tab, :medium, 20270304)
  expect logged(tab) == "1 2 [1 2 4]"

  tab.reload()
  tab.click("Logbook")
  expect label(tab, 1) == "1 March 2027, on time: Easy 3 stars, Medium 3 stars, Hard 0 stars"
  expect label(tab, 3) == "3 March 2027: Easy 0 stars, Medium 3 stars, Hard 0 stars"
  expect ["easy", "medium", "hard"].map(it => tab.count(css(".{it} .earned"))) == [3, 12, 0]
}

fn escape_on(date: Str) -> BrowserTab {
  begin_at("{date}T20:00:00Z")
  number = trail.parse_number(date.replace("-", "")) else panic("{date} isn't a date")
  tab = open_page("/?tent={number}&grade=easy", [muted])
  escape(tab, :easy, number)
  tab
}

test "a run goes on from New Year's Eve" {
  set_time_limit(120s)
  escape_on("2027-12-31").close()
  expect logged(escape_on("2028-01-01")) == "2 2 [1]"
}

test "a leap day has its place in the calendar, and missing it breaks a run" {
  set_time_limit(120s)
  escape_on("2028-02-28").close()
  tab = escape_on("2028-03-01")
  expect logged(tab) == "1 1 [1]"
  tab.click("Logbook")
  tab.click("Previous month")
  expect month(tab) == "February 2028" and tab.count(css("a.night")) == 29
  expect tab.texts(css("th:nth-child(2), td:nth-child(2) b")) == ["Tue", "1", "8", "15", "22", "29"]
  expect tab.texts(css(".on-time b")) == ["28"]
}

test "the calendar opens at the player's own month, and later nights don't open from it" {
  set_time_limit(120s)
  tab = open_page("/?tent=1", [muted], zone: "Pacific/Honolulu")
  tab.click("Logbook")
  expect month(tab) == "February 2027" and tab.count(css("a.night")) == 28
  expect tab.attribute("Next month", "aria-disabled") == "true"
  tab.press_in("Next month", "enter")
  expect month(tab) == "February 2027"
  wait(25h)
  tab.click("Next month")
  expect month(tab) == "March 2027" and tab.texts(css("a.night b")) == ["1", "2"]
  expect tab.count(css(".later")) == 29 and tab.count(css(".later :is(a, .stars)")) == 0
}

test "a night that the clock has gone back before keeps its mark, but doesn't open" {
  tab = open_page("/?tent=1", [muted])
  for day in 1..=3 { save(tab, "night.2027-03-0{day}", "on time") }

  expect logged(tab) == "1 3 [1 2 3]"
  tab.click("Logbook")
  expect tab.count(css("a.night")) == 1
}

test "the logbook works by keys, and opens a night in the chosen grade" {
  set_time_limit(120s)
  tab = open_page("/?tent=21&grade=easy", [muted])
  press_grade(tab, "Easy")
  tab.press_in("Logbook", "enter")
  expect tab.is_focused(css("#night-1"))
  steps = [
    ("right", 1, "March 2027"), ("left", 28, "February 2027"), ("up", 21, "February 2027"),
    ("tab", 22, "February 2027"), ("pageup", 22, "January 2027"), ("pageup", 22, "December 2026"),
    ("down", 29, "December 2026"), ("down", 5, "January 2027"), ("pagedown", 5, "February 2027"),
  ]
  for (key, day, shown) in steps {
    tab.press(key)
    expect month(tab) == shown and tab.is_focused(css("#night-{day}"))
  }

  tab.press("enter")
  wait(5s)
  expect tab.address() == "/?tent=20270205&grade=easy" and opened(tab).ends_with("Easy")
  expect tab.count(css("dialog")) == 0
}

test "the logbook leaves Ctrl and an arrow to the browser, and Down stops at tonight" {
  begin_at("2027-03-10T12:00:00Z")
  tab = open_page("/")
  tab.click("Logbook")
  expect tab.is_focused(css("#night-10"))
  for (key, day) in [("ctrl+left", 10), ("left", 9), ("down", 10)] {
    tab.press(key)
    expect tab.is_focused(css("#night-{day}"))
  }
}

test "the button that turns back a month stays under the pointer" {
  set_time_limit(120s)
  tab = open_page("/?tent=1", [muted])
  tab.click("Logbook")
  place = tab.bounding_box("Previous month")
  for _ in 0..4 {
    tab.click("Previous month")
    expect tab.bounding_box("Previous month") == place
  }
}
