import test_tabs { BoundingBox, BrowserTab, css, open_tab, wait }
import ../helpers { button_over, fly, open_page, place_of, style }
import ../rules/grid { floor }

with test_tabs

// In tent 7, Ada lies at C3 and Bo at G2. The flashlight is at F2, and the door runs from A1 to C1.
test "everything is drawn on its own square, and faces the right way" {
  tab = open_page("/?tent=7")
  expect place_of(tab, ".head.camper-0") == "translate(250 250)"
  expect place_of(tab, ".head.camper-1") == "translate(650 150)"
  expect place_of(tab, ".flashlight").starts_with("translate(550 150) rotate(161.5")
  expect place_of(tab, ".door > g:last-child") == "translate(50 50) scale(1 1)"
  expect tab.attribute(css(".goal"), "cx") == "200"
  expect place_of(open_page("/?tent=1"), ".door > g:last-child") == "translate(350 50) scale(-1 1)"
}

test "the flashlight comes on, and the arm that it wakes stretches to the zipper" {
  tab = open_page("/?tent=7")
  expect tab.count(css(".flashlight.on")) == 0
  fly(tab, "E2 D1 B1")
  expect tab.count(css(".flashlight.on")) == 1

  // From C3 to A1 is two squares up and to the left.
  expect style(tab, ".arm.camper-0 .swivel").contains("rotate(-135deg)")
  expect style(tab, ".arm.camper-0 .hand").contains("translateX(283px)")

  // Bo is too far from B1 to hear.
  expect tab.count(css(".stirring.camper-0")) == 1 and tab.count(css(".stirring.camper-1")) == 0
  tab.click("Restart")
  expect tab.count(css(".flashlight.on")) == 0
}

// In tent 13, Ada lies at C3 and Bo at G3, and the door opens from G1 to C1.
test "each camper's own arm is drawn, and so is a zipper that's half open" {
  tab = open_page("/?tent=13")
  fly(tab, "F1 D1")

  // Ada's hand is at C1, and Bo's has dragged the pull to E1.
  expect style(tab, ".arm.camper-0 .swivel").contains("rotate(-90deg)")
  expect style(tab, ".arm.camper-0 .hand").contains("translateX(200px)")
  expect style(tab, ".arm.camper-1 .swivel").contains("rotate(225deg)")
  expect style(tab, ".arm.camper-1 .hand").contains("translateX(283px)")
  expect style(tab, ".pull").contains("translateX(200px)") and tab.count(css(".door.open")) == 0
}

// The page builds its tents in JavaScript, and numbers.tests builds them in native code.
test "a link gives a friend the tent that numbers.txt has, on any day" {
  set_time_limit(120s)
  wait(each(0h, 1000h))
  tab = open_tab("/?tent=4242", browser: "friend")
  wait(1s)
  heads = List.filled_by(4, who => place_of(tab, ".head.camper-{who}"))
  expect heads
    == ["translate(250 250)", "translate(550 550)", "translate(750 450)", "translate(50 250)"]
  expect place_of(tab, ".backpack").starts_with("translate(350 350)")
  expect style(tab, ".mosquito").contains("translate(450px, 350px)")
  expect tab.texts(css("#par")) == ["8"]
}

// SVG paints its elements in order, so the ring has to come after the mosquito.
test "a hand that would land where the mosquito is now isn't hidden under it" {
  tab = open_page("/?tent=2")
  tab.hover("Fly to H4")
  expect place_of(tab, ".landing") == "translate(750 250)"
  expect style(tab, ".mosquito").contains("translate(750px, 250px)")
  expect tab.count(css(".mosquito ~ * .landing")) == 1
}

// Counts the shapes that are painted over any of `marks`, leaving out those that match `allowed`.
fn shapes_over(tab: BrowserTab, marks: Str, allowed: Str) -> Int {
  if tab.count(css(marks)) == 0 { return 0 }
  mark_boxes = tab.bounding_boxes(css(marks))
  others = ".scene :is(circle, ellipse, path, rect):not(#tent-floor *, {allowed})"
  boxes = tab.bounding_boxes(css("{marks}, {others}"))
  var covering = 0
  for at, box in boxes {
    if not mark_boxes.has(box) { continue }
    covering += boxes[at..].count(later => later.overlaps(box) and not mark_boxes.has(later))
  }

  covering
}

test "only the pull and its dot cover a landing, and nothing at all a tie's place or a camper's number" {
  set_time_limit(120s)
  tab = open_page("/?tent={each(2, 10, 21)}")
  var ties = 0
  for square in floor {
    tab.hover(button_over(square))
    expect shapes_over(
      tab,
      ".landing",
      allowed: ".path, :is(.ghost, .ghost-hand, .place, .pull) *, :has(> .pull) + .flight *",
    ) == 0
    expect shapes_over(tab, ".place rect", allowed: ".place *") == 0
    expect shapes_over(tab, ".scene .number", allowed: ".number") == 0
    ties += tab.count(css(".place"))
  }

  expect ties > 10 and tab.count(css(".scene .number")) == tab.count(css(".head"))
}

// Dev lies at G3, and the path to E1 leaves that head by the corner that has its number.
test "a camper's number isn't hidden under the path that their hand would take" {
  set_time_limit(120s)
  tab = open_page("/?tent=17")
  fly(tab, "E3 E5 D4 D3 E2")
  tab.hover("Fly to F1")
  (number, path) = (".scene .camper-3 > .number", ".camper-3 > .path")
  expect tab.texts(css("{number} + .digit")) == ["4"]
  expect tab.bounding_box(css(number)).overlaps(tab.bounding_box(css(path)))
  expect shapes_over(tab, number, allowed: ".number") == 0
}

test "the campers' numbers, and the names on the tent's edges, are those that the panel uses" {
  tab = open_page("/?tent=7")
  expect tab.texts(css(".digit")) == ["1", "2"]
    and tab.texts(css(".forecast .number")) == ["1", "2"]
  expect tab.texts(css("[transform='translate(250 250)'] > .digit")) == ["1"]
  expect tab.texts(css("[transform='translate(650 150)'] > .digit")) == ["2"]
  expect tab.texts(css(".label")).join("") == "ABCDEFGH123456"
  expect tab.attribute(css(".label", text: "C"), "x") == "250"
  expect tab.attribute(css(".label", text: "3"), "y") == "256"
}

// Tent 7's door opens from A1 to C1, and tent 1's from D1 back to B1.
test "the doorway spans the zipper, whichever way that opens" {
  (number, left) = each((7, "8"), (1, "108"))
  tab = open_page("/?tent={number}")
  expect tab.attribute(css(".doorway"), "x") == left
  expect tab.attribute(css(".doorway"), "width") == "284"
}

fn is_pull_plain(tab: BrowserTab) -> Bool {
  tab.count(css(".pull rect")) == 2
    and shapes_over(tab, ".pull rect", allowed: ".eye, .flight *, .scene .number") == 0
}

fn middle(box: BoundingBox) -> BoundingBox {
  BoundingBox { x: box.x + box.width / 2.0, y: box.y + box.height / 2.0, width: 1.0, height: 1.0 }
}

test "the pull can be seen in the hand that holds it, and under a preview" {
  set_time_limit(120s)
  tab = open_page("/?tent=17")
  fly(tab, "E3 E5 D4 D3 E2")
  wait(2s)
  pull = middle(tab.bounding_box(css(".slider")))
  expect pull.overlaps(tab.bounding_box(css("#square-4-0")))
  expect pull.overlaps(tab.bounding_box(css(".arm.camper-3 .hand")))
  expect is_pull_plain(tab)
  tab.hover("Fly to F1")
  expect tab.count(css(".ghost-hand")) > 0 and is_pull_plain(tab)
}

// In tent 10, Ada and Bo are by the door. In tent 17 it's Dev, whose place in a tie is at the
// bottom.
test "nothing but a dot is ever on the pull, wherever the player points" {
  set_time_limit(120s)
  (number, route) = each((10, ""), (17, "E3 E5 D4 D3 E2"), (19, "E5 D4 D2 E1 G1"))
  tab = open_page("/?tent={number}")
  fly(tab, route)
  wait(2s)
  for square in floor[..24] {
    tab.hover(button_over(square))
    expect is_pull_plain(tab)
    expect shapes_over(tab, ".place rect", allowed: ".place *") == 0
  }
}

test "the pull doesn't hide the dot on its square" {
  tab = open_page("/?tent=17")
  expect tab.count(css(":has(> .pull) ~ .flight")) == 1
  expect place_of(tab, ":has(> .pull) ~ .flight") == "translate(450 50)"
}

test "the pull makes way for a mosquito on its square, so that both can be seen" {
  set_time_limit(120s)
  tab = open_page("/?tent=17")
  tab.set_reduced_motion(true)
  at_rest = tab.bounding_box(css(".pull"))
  fly(tab, "E1")
  mosquito = middle(tab.bounding_box(css(".halo")))
  expect at_rest.overlaps(mosquito) and not tab.bounding_box(css(".pull")).overlaps(mosquito)
  expect is_pull_plain(tab)
  tab.click("Undo")
  expect tab.bounding_box(css(".pull")) == at_rest
}
