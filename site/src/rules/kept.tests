import ./grid { square }
import ./trail { build }

fn text_of(route: Str) -> Text {
  json.encode(Kept { flights: route.words().list().map(square) })
}

test "moves that were kept by this version of the page open" {
  text = `{"flights":[{"column":4,"row":0},{"column":5,"row":0}]}`
  attempt = resume(build(1), text) else panic("they were dropped")
  expect attempt.route() == [square("E1"), square("F1")] and fate(attempt.now()) == :swatted
  expect text_to_keep(attempt) == text
}

// These go too far, onto an arm, on after a swat, through the shut door, and all the way out.
test "moves are all dropped if any isn't allowed, or if they get out" {
  expect resume(build(1), text_of(each("E1 A6", "E1 D1", "F1 E1", "E1 E0", "E1 C1 B0"))) is none
}

test "moves that can't be read are dropped" {
  text = each(
    "",
    "null",
    "\{}",
    `{"flights":[{"column":4,"row":0}`,
    `{"flights":[{"column":8,"row":0}]}`,
  )
  expect resume(build(1), text) is none
}
