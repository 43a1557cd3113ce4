// What's on a phone's screen without scrolling.
import test_tabs { BrowserTab, css, open_blank_tab, wait }
import ./helpers {
  advice, buttons, dots, fly_by_touch, hands, is_at, moves, route_out, visit, watch,
}

with test_tabs

pub data Phone { tab: BrowserTab, width: Int, height: Int }

pub fn open_phone(address: Str, width: Int, height: Int) -> Phone {
  tab = open_blank_tab()
  tab.add_touch_screen()
  tab.resize(width, height)
  tab.set_reduced_motion(true)
  visit(tab, address)
  Phone { tab, width, height }
}

// The header is asked about too, since it's only on the screen while nothing has been scrolled.
fn Phone.shows(self, selector: Str) -> Bool {
  @tab.bounding_boxes(css("h1, {selector}")).all(box => {
    box.x >= 0.0
      and box.x + box.width <= F64(@width)
      and box.y >= 0.0
      and box.y + box.height <= F64(@height)
  })
}

// The card may scroll, and so hide something that's within the screen's bounds.
fn Phone.shows_on_the_card(self, selector: Str) -> Bool {
  card = @tab.bounding_box(css(".ending"))
  @shows(".ending {selector}") and @tab.bounding_boxes(css(".ending {selector}")).all(box => {
    box.y >= card.y and box.y + box.height <= card.y + card.height
  })
}

fn Phone.shows_the_game(self) -> Bool {
  @tab.count(css(".controls button")) == 4
    and @tab.count(css(".forecast li b")) == 4
    and @shows(".board, .grades, .controls button, .forecast :is(li b, .number)")
}

test "an upright phone shows the board, the buttons and each camper's first line" {
  set_time_limit(120s)
  (number, name) = each((17, "E3"), (19, "E5"))
  phone = open_phone("/?tent={number}", 390, 740)
  expect phone.shows_the_game()
  phone.tab.tap("Fly to {name}")
  expect phone.tab.is_visible("Tap again to go") and phone.shows_the_game()
}

// Along the escapes of the first 1,500 tents, this is where the first three campers have most to
// say.
test "the last camper is on the screen even when the others have long reasons" {
  set_time_limit(120s)
  phone = open_phone("/?tent=1224", 390, 740)
  fly_by_touch(phone.tab, "D2 D4 D2")
  phone.tab.tap("Look at F6")
  expect phone.tab.has_text(css(".forecast"), "E4 ties with G4 and D5 and H5.")
  expect phone.shows_the_game()
}

test "a phone on its side shows the whole board, beside the panel" {
  set_time_limit(120s)
  (width, height) = each((844, 390), (667, 375))
  phone = open_phone("/?tent=19", width, height)
  expect phone.shows(".board, .label, .squares button, .grades, .controls button")
  expect not phone.tab.overflows_horizontally(css("html, .controls"))
}

test "a small phone has a whole board with large enough squares, and a card with its stars in sight" {
  set_time_limit(120s)
  (width, height, least) = each((667, 375, 34.0), (568, 320, 26.0), (320, 568, 0.0))
  phone = open_phone("/?tent=20270301", width, height)
  tab = phone.tab
  expect phone.shows(".board, .label, .squares button")
  expect tab.bounding_box("Look at A6").width >= least
    and not tab.overflows_horizontally(css("html"))
  fly_by_touch(phone.tab, "D3 D2 C1 D2 D0")
  expect tab.count(css(".ending .earned")) == 3 and phone.shows_on_the_card(".stars")
  for button in ["Share", "Play again", "Find a wild tent"] { tab.hover(button) }
}

test "the card after an on-time escape fits a phone, even once it's been shared" {
  set_time_limit(120s)
  (width, height) = each((390, 740), (844, 390))
  phone = open_phone("/?tent=20270301&grade=easy", width, height)
  fly_by_touch(phone.tab, route_out(:easy, 20270301).join(" "))
  phone.tab.tap("Share")
  expect phone.tab.is_visible("Copied.") and phone.shows(".ending")
}

test "a showing's two buttons fit a phone, and taps go on from where it's taken over" {
  set_time_limit(120s)
  (width, height) = each((390, 740), (844, 390))
  phone = open_phone("/?tent=20270109&grade=hard", width, height)
  tab = phone.tab
  tab.tap("Show me")
  expect buttons(tab) == ["Let me try", "Take over"] and phone.shows(".board, .controls button")
  wait(10s)

  // A tap during the showing isn't the first of two.
  if each(false, true) { tab.tap("Look at D2") }
  tab.tap("Take over")
  expect is_at(tab, "C1", 6) and hands(tab) == ["B1", "D5", "D1"]
  (pull, d1) = (tab.bounding_box(css(".pull")), tab.bounding_box("Look at D1"))
  expect d1.x < pull.x and pull.x + pull.width < d1.x + d1.width
  expect dots(tab) == ["A1", "C2", "D2", "E1"] and not tab.is_visible("Tap again to go")
  tab.tap("Fly to D2")
  expect moves(tab) == "6" and tab.is_visible("Tap again to go")
  tab.tap("Fly to D2")
  expect is_at(tab, "D2", 7)
}

test "the advice after taking over leaves room for every camper, and its card fits too" {
  set_time_limit(120s)
  phone = open_phone("/?tent=1224", 390, 740)
  phone.tab.tap("Show me")
  wait(1s)
  phone.tab.tap("Take over")
  expect advice(phone.tab).starts_with("You took over") and phone.shows_the_game()
  expect phone.tab.bounding_box(css(".advice")).height < 36.0
  fly_by_touch(phone.tab, route_out(:medium, 1224)[1..].join(" "))
  expect phone.tab.has_text(css(".ending"), "with help") and phone.shows(".ending")
}

const upright = [(320, 568), (340, 700), (355, 640), (375, 667), (390, 740), (430, 932)]

const sideways = [
  (568, 320), (640, 360), (667, 375), (740, 360), (812, 375), (844, 390), (932, 430),
]

// Gives the tab each of those screens in turn.
fn on_every_phone(tab: BrowserTab, check: fn(Phone)) {
  for (width, height) in upright[..] + sideways {
    tab.resize(width, height)
    check(Phone { tab, width, height })
  }
}

fn Phone.is_wide_enough_for(self, selector: Str) -> Bool {
  not @tab.overflows_horizontally(css("html, {selector}"))
    and @tab.bounding_boxes(css(selector))
      .all(box => box.x >= 0.0 and box.x + box.width <= F64(@width))
}

test "on every phone, the board takes the room that there is, and the panel fits beside or below" {
  set_time_limit(120s)
  tab = open_phone("/?tent=20280930", 320, 568).tab
  tab.tap("Fly to {dots(tab)[0]}")
  on_every_phone(tab, phone => {
    // It's as tall as the header allows, or else as wide as the narrowest panel does.
    board = tab.bounding_box(css(".board"))
    spare_width = F64(phone.width - if phone.width > phone.height { 280 } else { 0 }) - board.width
    expect min(spare_width, F64(phone.height) - board.y - board.height) <= 16.0
    expect phone.shows(".board, .label, .squares button, .controls button")
    expect phone.is_wide_enough_for("header, aside, .heading, .grades, .controls, aside button")
  })
}

test "on every phone, every dialog fits the width" {
  set_time_limit(120s)
  tab = open_phone("/?tent=1", 320, 568).tab
  tab.tap(each("Trail", "Logbook", "How to play"))
  on_every_phone(tab, phone => { expect phone.is_wide_enough_for("dialog") })
}

// These are the cards with the most to say. One that needn't scroll can't open scrolled.
test "on every phone, a card has its stars and all of its buttons in sight" {
  set_time_limit(120s)
  (number, shown) = each((20270301, 0), (18, 0), (18, 1))
  first = open_phone("/?tent={number}", 390, 740)
  if shown > 0 {
    watch(first.tab, shown)
    first.tab.tap("Take over")
  }

  fly_by_touch(first.tab, route_out(:medium, number)[shown..].join(" "))
  on_every_phone(first.tab, phone => {
    expect phone.shows_on_the_card(":is(.stars, h2, button)")
      and phone.is_wide_enough_for(".ending")
  })
}
