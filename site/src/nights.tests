import test_tabs { BrowserTab, css, wait }
import ./helpers {
  begin_at, escape, fly, muted, open_page, reload, save, saved_nights, saved_text, stars_shown,
  visit, wait_until, warnings,
}

with test_tabs

fn run_on_card(tab: BrowserTab) -> Text { tab.texts(css(".ending .run")).join("") }

test "a night goes by the player's clock at the moment of flying out" {
  set_time_limit(120s)
  (out_at, is_marked) =
    each(("2027-03-01T23:59:55-10:00", true), ("2027-03-02T00:00:05-10:00", false))
  begin_at("2027-03-01T23:50:00-10:00")
  tab = open_page("/?tent=20270301", [muted], zone: "Pacific/Honolulu")
  wait_until("2027-03-01T23:59:50-10:00")
  fly(tab, "D3 D2 C1 D2")
  wait_until(out_at)
  fly(tab, "D0")
  expect stars_shown(tab) == 3
  expect run_on_card(tab) == if is_marked { "On time! Your run is 1 night." } else { "" }
  expect saved_nights(tab).join(" ") == if is_marked { "2027-03-01" } else { "" }
}

test "an early escape earns only stars, and a worse one on the night marks it" {
  set_time_limit(120s)
  begin_at("2027-03-01T23:50:00-10:00")
  tab = open_page("/?tent=20270302", [muted], zone: "Pacific/Honolulu")
  wait_until("2027-03-01T23:59:00-10:00")
  fly(tab, "D4 E3 E2 F1 H1 F1 E0")
  expect tab.count(css(".ending .earned")) == 3 and run_on_card(tab) == ""
  wait_until("2027-03-02T00:00:01-10:00")
  expect saved_nights(tab).is_empty() and tab.texts(css("aside h2")) == ["Tonight's tent"]
  tab.click("Undo")
  fly(tab, "G1 G0")
  expect tab.count(css(".ending .earned")) == 2 and saved_nights(tab) == ["2027-03-02"]
  expect run_on_card(tab) == "On time! Your run is 1 night."
}

test "no night is marked by a showing, older stars or another tent" {
  set_time_limit(120s)
  tab = open_page("/?tent=20270301", [muted])
  save(tab, "progress", `{"best":[[20270228,3],[20270301,3]]}`)
  tab.click("Show me")
  wait(20s)
  expect tab.count(css(".mosquito.free")) == 1
  tab.click("Let me try")
  visit(tab, "/?tent=1")
  fly(tab, "E1 C1 B0")
  expect saved_nights(tab).is_empty() and run_on_card(tab) == ""
}

test "the card of a later escape, in another tent, doesn't say that it was on time" {
  set_time_limit(120s)
  tab = open_page("/?tent=20270301&grade=easy", [muted])
  escape(tab, :easy, 20270301)
  expect run_on_card(tab) == "On time! Your run is 1 night."
  tab.click("Trail")
  tab.click("Tent 1, 0 stars")
  wait(1s)
  fly(tab, "E1 C1 B0")
  expect tab.count(css(".ending")) == 1 and run_on_card(tab) == ""
}

test "two tabs that are open side by side keep each other's nights, in any grade" {
  set_time_limit(120s)
  begin_at("2027-03-01T23:50:00Z")
  first = open_page("/?tent=20270301&grade=hard", [muted])
  second = open_page("/?tent=20270302&grade=easy", [muted])
  wait(5s)
  escape(first, :hard, 20270301)
  wait_until("2027-03-02T00:10:00Z")
  escape(second, :easy, 20270302)
  expect saved_nights(first) == ["2027-03-01", "2027-03-02"]
  for tab in [first, second] { expect run_on_card(tab) == "On time! Your run is 2 nights." }
}

test "a night that was saved while this tab was asleep counts in its run" {
  tab = open_page("/?tent=20270301", [muted])
  save(tab, "night.2027-02-28", "on time", is_heard: false)
  fly(tab, "D3 D2 C1 D2 D0")
  expect run_on_card(tab) == "On time! Your run is 2 nights."
}

test "damaged entries cost no other night and no stars, and are told of once" {
  set_time_limit(120s)
  (date, entry) = each(("2027-02-26", ""), ("2027-02-26", "on ti"), ("2027-02-30", "on time"))
  tab = open_page("/?tent=20270301", [
    muted,
    ("progress", `{"best":[[20270301,2]]}`),
    ("night.2027-02-27", "on time"),
    ("night.2027-02-28", "on time"),
    ("night.{date}", entry),
    ("night.junk", "\{"),
  ])
  expect warnings(tab, "nights") == 1 and stars_shown(tab) == 2
  expect saved_text(tab, "unread-night.{date}") == entry
  reload(tab)
  fly(tab, "D3 D2 C1 D2 D0")
  expect warnings(tab, "nights") == 0 and run_on_card(tab) == "On time! Your run is 3 nights."
}

test "with no room to store a night, the page says so, and it counts for this visit" {
  tab = open_page("/?tent=20270301", [muted])
  tab.set_storage_full(true)
  fly(tab, "D3 D2 C1 D2 D0")
  expect tab.screen().contains("Tonight couldn't be saved in the logbook.")
  expect run_on_card(tab) == "On time! Your run is 1 night."
}
