import test_tabs { BrowserTab }
import ../helpers { escape, fly, muted, open_page, press_on_card }

with test_tabs

// The first line, and what follows the site's name in the second.
fn shared(tab: BrowserTab) -> (Text, Text) {
  expect not tab.is_visible("Copied.")
  press_on_card(tab, "Share")
  expect tab.is_visible("Copied.")
  [boast, link] = (tab.copied() else "").lines() else panic("there should be two lines")
  address = link.cut_text("://").1 else panic("the link should be a full address")
  (boast, "/{address.cut('/').1 else ""}")
}

test "Share has this escape's moves and stars, and not the best" {
  set_time_limit(120s)
  tab = open_page("/?tent=4242", [muted, ("progress", `{"best":[[4242,3]]}`)])
  fly(tab, "D5 E4 E2 D1 B1 A1 B1 A0")
  expect shared(tab) == ("Whine in the Tent 4242 (Medium): out in 8, par 8 ★★☆", "/?tent=4242")
}

test "a trail tent has no grade, and the link names it whatever the address says" {
  tab = open_page(each("/", "/?tent=abc", "/?from=ann#top"), [muted])
  fly(tab, "E1 C1 B0")
  expect shared(tab) == ("Whine in the Tent 1: out in 3, par 4 ★★★", "/?tent=1")
  press_on_card(tab, "Play again")
  fly(tab, "G2 F2 E1 C1 B0")
  expect shared(tab) == ("Whine in the Tent 1: out in 5, par 4 ★☆☆", "/?tent=1")
}

test "the link to an Easy tent has its grade" {
  tab = open_page("/?tent=21&grade=easy", [muted])
  escape(tab, :easy, 21)
  expect shared(tab) == ("Whine in the Tent 21 (Easy): out in 4, par 5 ★★★", "/?tent=21&grade=easy")
}
