import ./grid { square }
import ./tent { camper, tent }
import ./whine { whine }

test "a swing names the squares that lost a tie" {
  [swing] = swings(tent([camper("C3", "C4")], "H6"), square("E4")) else panic("one camper hears")
  expect swing.hand == square("E3") and swing.runners_up == [square("D4"), square("E5")]
  expect swing.blocked_from is none
}

test "a swing says where another arm kept it from" {
  found = swings(tent([camper("B3", "B4"), camper("C5", "C3")], "H6"), square("D3"))
  expect found[0].blocked_from == square("D3") and found[0].is_shielded
}

test "a camper out of earshot has no swing" {
  expect swings(tent([camper("A3", "A4"), camper("H3", "H4")], "D6"), square("E3"))
      .map(it => it.who)
    == [1]
}

test "each thing that a hand can do with the zipper is told apart" {
  var now = tent([camper("C2", "C3", arm_length: 1)], "H6"), deeds = List<ZipperDeed>()
  for name in ["C5", "A1", "A1", "C0", "E1", "C0", "C5"] {
    deeds.push(swings(now, square(name))[0].zipper)
    now = whine(now, square(name))
  }

  expect deeds == [:nothing, :grabs, :holds, :unzips, :opens, :zips_back, :lets_go]
}

test "a flashlight is switched on only once" {
  start = tent([camper("B3", "A3"), camper("F3", "F4", arm_length: 1, flashlight: "D1")], "A6")
  expect swings(start, square("D2"))[0].lights == 1
  expect swings(whine(start, square("D2")), square("D2"))[0].lights is none
}

test "the account agrees with what the whines do" (whines: List<Square>) {
  var now =
    tent([camper("B2", "A3"), camper("E2", "F3", flashlight: "C3"), camper("D5", "D4")], "A6")
  for at in whines {
    told = swings(now, at)
    now = whine(now, at)
    expect told.all(swing => now.campers[swing.who].arm.hand == swing.hand)
    expect told.all(swing => swing.runners_up.all(loser => swing.hand.reads_before(loser)))
  }
}
