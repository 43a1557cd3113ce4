// What the page's tests share: ways to open it, to play it and to read it back.
import math
import test_tabs { BrowserTab, css, open_blank_tab, open_tab, wait }
import time
import ./picture/measure { center_x, center_y }
import ./rules/grades { Grade, build_in }
import ./rules/grid { Square, square }
import ./rules/trail { TentNumber }

// Opening the page.

pub data Screen { width: Int, height: Int }

pub fn Screen.new(width: Int, height: Int) -> Screen { Screen { width, height } }

// A tablet has a touch screen. A phone has too, and is smaller, and has its motion reduced so that
// everything can be measured at once.
pub type Device = laptop | tablet | phone(Screen)

// A test that makes a move with the sound on has to run in Chromium, and one that has this saved
// can often stay in the simulated browser, which is much quicker.
pub const muted: (Str, Str) = ("muted", "true")

// Opens a new tab, and waits for its tent. `saved` has the name and the text of each thing to save
// beforehand.
pub fn open_page(
  address: Str,
  saved: [(Str, Str)] = [],
  on: Device = :laptop,
  zone: Str? = none,
) -> BrowserTab {
  tab = open_blank_tab()
  if on is not :laptop { tab.add_touch_screen() }
  if on is :phone(screen) {
    tab.resize(screen.width, screen.height)
    tab.set_reduced_motion(true)
  }

  if zone is some(name) { tab.set_time_zone(name) }
  for (name, text) in saved { save(tab, name, text) }
  visit(tab, address)
  tab
}

pub fn visit(tab: BrowserTab, address: Str) {
  tab.visit(address)
  wait(1s)
}

pub fn reload(tab: BrowserTab) {
  tab.reload()
  wait(1s)
}

pub fn wait_until(moment: Str) {
  wait((time.parse(moment) else panic("{moment} isn't a time")) - Clock.now())
}

// An open page reads the clock every second, so a long wait is much quicker before it opens.
pub fn begin_at(moment: Str) {
  // The simulated browser counts a wait twice if it comes before the test's first page.
  open_tab("/?tent=1", browser: "other").close()
  wait_until(moment)
}

// Playing.

// The button that lies over a square, whether or not that can be flown to.
pub fn button_over(place: Square) -> Text { css("#square-{place.column}-{place.row}") }

pub fn fly(tab: BrowserTab, route: Str) {
  for name in route.words() { tab.click("Fly to {name}") }
}

// A finger has to tap each square twice.
pub fn fly_by_touch(tab: BrowserTab, route: Str) {
  for name in route.words() {
    for _ in 0..2 { tab.tap("Fly to {name}") }
  }
}

// The squares of a tent's shortest escape.
pub fn route_out(grade: Grade, number: TentNumber) -> List<Text> {
  build_in(grade, number).escape.map(square => square.name())
}

pub fn escape(tab: BrowserTab, grade: Grade, number: TentNumber) {
  fly(tab, route_out(grade, number).join(" "))
}

// A click would wait for the card by itself, but would then aim at a button that's still popping
// up.
pub fn press_on_card(tab: BrowserTab, button: Str) {
  wait(1s)
  tab.click(button)
}

// Repeats a key that's down, for this long.
pub fn repeat(tab: BrowserTab, key: Str, time: Duration) {
  for _ in 0..time.ms() / 250 {
    wait(250ms)
    tab.key_repeat(key)
  }
}

// Begins a showing, and waits until this many of its moves have begun. The last is still playing.
pub fn watch(tab: BrowserTab, count: Int) {
  tab.click("Show me")
  if count > 0 { wait(800ms + 1800ms * (count - 1)) }
  expect moves(tab) == "{count}"
}

pub fn press_grade(tab: BrowserTab, title: Str) {
  tab.click(css(".grades button", text: title))
  wait(5s)
}

// Reading the panel.

pub fn moves(tab: BrowserTab) -> Text { tab.texts(css("#moves")).join("") }

pub fn advice(tab: BrowserTab) -> Text { tab.texts(css(".advice")).join("") }

pub fn headline(tab: BrowserTab) -> Text { tab.texts(css(".forecast h3")).join("") }

pub fn camper_lines(tab: BrowserTab) -> List<Text> { tab.texts(css(".forecast li p")) }

pub fn buttons(tab: BrowserTab) -> List<Text> { tab.texts(css(".controls button")) }

pub fn stars_shown(tab: BrowserTab) -> Int { tab.count(css("hgroup .earned")) }

// The heading, and the tent's number below it.
pub fn tent_name(tab: BrowserTab) -> List<Text> { tab.texts(css("hgroup > *")) }

// The tent's number, par and grade.
pub fn opened(tab: BrowserTab) -> Text {
  tab.texts(css("hgroup p, .grades [aria-pressed=true], #par")).join(", ")
}

// How many times the page says that some saved "stars" or "nights" were lost.
pub fn warnings(tab: BrowserTab, lost: Str) -> Int {
  tab.screen().split_text("Some saved {lost} couldn't be read.").size - 1
}

// Reading the board.

pub fn style(tab: BrowserTab, selector: Str) -> Text {
  tab.attribute(css(selector), "style") else ""
}

pub fn place_of(tab: BrowserTab, selector: Str) -> Text {
  tab.attribute(css(selector), "transform") else ""
}

pub fn is_at(tab: BrowserTab, name: Str, count: Int) -> Bool {
  place = "translate({center_x(square(name))}px, {center_y(square(name))}px)"
  style(tab, ".mosquito").contains(place) and moves(tab) == "{count}"
}

pub fn dots(tab: BrowserTab) -> List<Text> {
  names = grid.floor.map(square => square.name())
  names.filter(name => tab.count(css(".flyable[aria-label='Fly to {name}']")) == 1).sorted()
}

// The square on which each camper's hand is drawn.
pub fn hands(tab: BrowserTab) -> List<Text> {
  List.filled_by(tab.count(css(".arm")), who => {
    arm = ".arm.camper-{who}"
    shoulder = numbers_in(tab.attribute(css(arm), "transform") else "")
    angle = numbers_in(style(tab, "{arm} .swivel"))[0] * math.pi / 180.0
    length = numbers_in(style(tab, "{arm} .hand"))[0]
    (x, y) = (shoulder[0] + length * angle.cos(), shoulder[1] + length * angle.sin())
    hand = grid.floor.first_where(it => (F64(center_x(it)) - x).hypot(F64(center_y(it)) - y) < 2.0)
    hand?.name() else "nowhere"
  })
}

// The numbers in a transform, such as "rotate(90deg)".
fn numbers_in(transform: Str) -> List<F64> {
  inside = (transform.cut('(').1 else "").cut(')').0.replace("deg", "").replace("px", "")
  inside.words().list().filter_map(word => word.to_float())
}

// What's saved.

// This is spelled out apart from the page's own, so that a change to that fails the tests.
const key_prefix = "whine-in-the-tent."

// Saves a text as another tab would, or removes it. The page hears of it, unless it's asleep.
pub fn save(tab: BrowserTab, name: Str, text: Str?, is_heard: Bool = true) {
  tab.store(:local, key_prefix + name, text, is_heard: is_heard)
}

pub fn saved_text(tab: BrowserTab, name: Str) -> Text? { tab.stored(:local, key_prefix + name) }

// The name of everything that the game has saved, in alphabetical order.
pub fn saved_names(tab: BrowserTab) -> List<Text> {
  after(key_prefix, tab.stored_keys(:local)).sorted()
}

pub fn saved_nights(tab: BrowserTab) -> List<Text> { after("night.", saved_names(tab)) }

fn after(prefix: Str, keys: [Text]) -> List<Text> {
  keys.filter_map(key => key.strip_prefix(prefix).map(rest => Text(rest)))
}

// The saved stars of someone who has escaped each tent of the trail, with one star.
pub fn whole_trail() -> Text {
  "\{\"best\":[{List.filled_by(18, at => "[{at + 1},1]").join(",")}]}"
}
