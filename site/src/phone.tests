// That the page fits a phone, and what's on its screen without scrolling.
import test_tabs { BrowserTab, css, wait }
import ./helpers {
  Device, Screen, advice, buttons, dots, fly_by_touch, open_page, route_out, watch,
}

with test_tabs

// README.md promises most on these two.
const upright = Screen(390, 740)
const sideways = Screen(844, 390)

// The header is asked about too, since it's only on the screen while nothing has been scrolled.
fn shows(screen: Screen, tab: BrowserTab, selector: Str) -> Bool {
  tab.bounding_boxes(css("h1, {selector}")).all(box => {
    box.x >= 0.0
      and box.x + box.width <= F64(screen.width)
      and box.y >= 0.0
      and box.y + box.height <= F64(screen.height)
  })
}

// The card may scroll, and so hide something that's within the screen's bounds.
fn shows_on_the_card(screen: Screen, tab: BrowserTab, selector: Str) -> Bool {
  card = tab.bounding_box(css(".ending"))
  shows(screen, tab, ".ending {selector}")
    and tab.bounding_boxes(css(".ending {selector}")).all(box => {
      box.y >= card.y and box.y + box.height <= card.y + card.height
    })
}

fn shows_the_game(screen: Screen, tab: BrowserTab) -> Bool {
  tab.count(css(".controls button")) == 4
    and tab.count(css(".forecast li b")) == 4
    and shows(screen, tab, ".board, .grades, .controls button, .forecast :is(li b, .number)")
}

test "an upright phone shows the board, the buttons and each camper's first line" {
  set_time_limit(120s)
  (number, name) = each((17, "E3"), (19, "E5"))
  tab = open_page("/?tent={number}", on: :phone(upright))
  expect shows_the_game(upright, tab)
  tab.tap("Fly to {name}")
  expect tab.is_visible("Tap again to go") and shows_the_game(upright, tab)
}

// Along the escapes of the first 1,500 tents, this is where the first three campers have most to
// say.
test "the last camper is on the screen even when the others have long reasons" {
  set_time_limit(120s)
  tab = open_page("/?tent=1224", on: :phone(upright))
  fly_by_touch(tab, "D2 D4 D2")
  tab.tap("Look at F6")
  expect tab.has_text(css(".forecast"), "E4 ties with G4 and D5 and H5.")
  expect shows_the_game(upright, tab)
}

test "a small phone has a whole board with large enough squares, and a card with its stars in sight" {
  set_time_limit(120s)
  (screen, least) =
    each((Screen(667, 375), 34.0), (Screen(568, 320), 26.0), (Screen(320, 568), 0.0))
  tab = open_page("/?tent=20270301", on: :phone(screen))
  expect shows(screen, tab, ".board, .label, .squares button")
  expect tab.bounding_box("Look at A6").width >= least
    and not tab.overflows_horizontally(css("html"))
  fly_by_touch(tab, "D3 D2 C1 D2 D0")
  expect tab.count(css(".ending .earned")) == 3 and shows_on_the_card(screen, tab, ".stars")
  for button in ["Share", "Play again", "Find a wild tent"] { tab.hover(button) }
}

test "the card after an on-time escape fits a phone, even once it's been shared" {
  set_time_limit(120s)
  screen = each(upright, sideways)
  tab = open_page("/?tent=20270301&grade=easy", on: :phone(screen))
  fly_by_touch(tab, route_out(:easy, 20270301).join(" "))
  tab.tap("Share")
  expect tab.is_visible("Copied.") and shows(screen, tab, ".ending")
}

test "a showing's two buttons fit a phone, either way up" {
  set_time_limit(120s)
  screen = each(upright, sideways)
  tab = open_page("/?tent=20270109&grade=hard", on: :phone(screen))
  tab.tap("Show me")
  expect buttons(tab) == ["Let me try", "Take over"]
    and shows(screen, tab, ".board, .controls button")
}

test "the advice after taking over leaves room for every camper, and its card fits too" {
  set_time_limit(120s)
  tab = open_page("/?tent=1224", on: :phone(upright))
  tab.tap("Show me")
  wait(1s)
  tab.tap("Take over")
  expect advice(tab).starts_with("You took over") and shows_the_game(upright, tab)
  expect tab.bounding_box(css(".advice")).height < 36.0
  fly_by_touch(tab, route_out(:medium, 1224)[1..].join(" "))
  expect tab.has_text(css(".ending"), "with help") and shows(upright, tab, ".ending")
}

test "the page fits a small phone, and each button lies over its square" {
  set_time_limit(120s)
  tab = open_page("/?tent=17")
  tab.resize(340, 700)
  expect not tab.overflows_horizontally(css("html"))
  (button, ground) = (tab.bounding_box("Look at H6"), tab.bounding_box(css(".patch:last-of-type")))
  expect (button.x - ground.x).abs() < 2.0 and (button.y - ground.y).abs() < 2.0
}

// Otherwise the switch would jump each time that Moves and Par appear beside it.
test "the longest date fits on one line" {
  set_time_limit(120s)
  (width, height) = each((1280, 800), (390, 740), (844, 390))
  tab = open_page("/?tent=20280930")
  tab.resize(width, height)
  expect tab.is_visible("Moves")
  expect tab.bounding_box(css("h2", text: "30 September 2028")).height < 30.0
}

const upright_sizes = [(320, 568), (340, 700), (355, 640), (375, 667), (390, 740), (430, 932)]

const sideways_sizes = [
  (568, 320), (640, 360), (667, 375), (740, 360), (812, 375), (844, 390), (932, 430),
]

// Gives the tab each of those screens in turn.
fn on_every_phone(tab: BrowserTab, check: fn(Screen)) {
  for (width, height) in upright_sizes[..] + sideways_sizes {
    tab.resize(width, height)
    check(Screen(width, height))
  }
}

fn is_wide_enough_for(screen: Screen, tab: BrowserTab, selector: Str) -> Bool {
  not tab.overflows_horizontally(css("html, {selector}"))
    and tab.bounding_boxes(css(selector))
      .all(box => box.x >= 0.0 and box.x + box.width <= F64(screen.width))
}

test "on every phone, the board takes the room that there is, and the panel fits beside or below" {
  set_time_limit(120s)
  tab = open_page("/?tent={each(19, 20280930)}", on: :phone(Screen(320, 568)))
  if each(false, true) { tab.tap("Fly to {dots(tab)[0]}") }
  on_every_phone(tab, screen => {
    // It's as tall as the header allows, or else as wide as the narrowest panel does.
    board = tab.bounding_box(css(".board"))
    spare_width =
      F64(screen.width - if screen.width > screen.height { 280 } else { 0 }) - board.width
    expect min(spare_width, F64(screen.height) - board.y - board.height) <= 16.0
    expect shows(screen, tab, ".board, .label, .squares button, .grades, .controls button")
    expect is_wide_enough_for(
      screen,
      tab,
      "header, aside, .heading, .grades, .controls, aside button",
    )
  })
}

test "on every phone, and in a window as small, every dialog fits the width" {
  set_time_limit(120s)
  device = each(Device.phone(Screen(320, 568)), Device.laptop)
  tab = open_page("/?tent=1", [("night.2027-02-28", "on time")], on: device)
  for button in each("Trail", "How to play", "Logbook", "Logbook, Previous month")
      .split_text(", ") {
    tab.click(button)
  }

  on_every_phone(tab, screen => { expect is_wide_enough_for(screen, tab, "dialog, .night") })
}

// These are the cards with the most to say. One that needn't scroll can't open scrolled.
test "on every phone, a card has its stars and all of its buttons in sight" {
  set_time_limit(120s)
  (number, shown) = each((20270301, 0), (18, 0), (18, 1))
  tab = open_page("/?tent={number}", on: :phone(upright))
  if shown > 0 {
    watch(tab, shown)
    tab.tap("Take over")
  }

  fly_by_touch(tab, route_out(:medium, number)[shown..].join(" "))
  on_every_phone(tab, screen => {
    expect shows_on_the_card(screen, tab, ":is(.stars, h2, button)")
      and is_wide_enough_for(screen, tab, ".ending")
  })
}
