import ./grid { square }
import ./tent { camper, tent }
import ./trail { build }
import ./whine { whine }

test "a swing names the squares that lost a tie" {
  [swing] = swings(tent([camper("C3", "C4")], "H6"), square("E4")) else panic("one camper hears")
  expect swing.hand == square("E3") and swing.runners_up == [square("D4"), square("E5")]
  expect swing.blocked_from is none
}

test "a swing says where another arm kept it from" {
  found = swings(tent([camper("B3", "B4"), camper("C5", "C3")], "H6"), square("D3"))
  expect found[0].blocked_from == square("D3") and found[0].is_shielded
}

test "a camper out of earshot has no swing" {
  expect swings(tent([camper("A3", "A4"), camper("H3", "H4")], "D6"), square("E3"))
      .map(it => it.who)
    == [1]
}

test "each thing that a hand can do with the zipper is told apart" {
  var now = tent([camper("C2", "C3", arm_length: 1)], "H6"), deeds = List<ZipperDeed>()
  for name in ["C5", "A1", "A1", "C0", "E1", "C0", "C5"] {
    deeds.push(swings(now, square(name))[0].zipper)
    now = whine(now, square(name))
  }

  expect deeds == [:nothing, :grabs, :holds, :unzips, :opens, :zips_back, :lets_go]
}

test "a flashlight is switched on only once" {
  start = tent([camper("B3", "A3"), camper("F3", "F4", arm_length: 1, flashlight: "D1")], "A6")
  expect swings(start, square("D2"))[0].lights == 1
  expect swings(whine(start, square("D2")), square("D2"))[0].lights is none
}

test "the account agrees with what the whines do" (whines: List<Square>) {
  var now =
    tent([camper("B2", "A3"), camper("E2", "F3", flashlight: "C3"), camper("D5", "D4")], "A6")
  for at in whines {
    told = swings(now, at)
    now = whine(now, at)
    expect told.all(swing => now.campers[swing.who].arm.hand == swing.hand)
    expect told.all(swing => swing.runners_up.all(loser => swing.hand.reads_before(loser)))
  }
}

// What a camper did with the zipper, judged from the tent before and after the whole whine.
fn deed_seen(before: Tent, after: Tent, who: Size) -> ZipperDeed {
  was_holding = before.campers[who].arm.hand == before.zipper.square()
  is_holding = after.campers[who].arm.hand == after.zipper.square()
  if not was_holding {
    return if is_holding { :grabs } else { :nothing }
  }

  if not is_holding { return :lets_go }
  if after.zipper == before.zipper { return :holds }
  if after.zipper.pull == after.zipper.open { return :opens }
  is_onward = (after.zipper.pull > before.zipper.pull) == (after.zipper.open > after.zipper.shut)
  if is_onward { :unzips } else { :zips_back }
}

// Where a camper's hand would land with nobody else in the tent.
fn aim_alone(before: Tent, who: Size, at: Square) -> Square {
  alone = Tent.of([before.campers[who]], before.backpacks, before.zipper, at)
  alone?.aim(0) else panic("the arm fitted with the others there")
}

test "in real tents, the account has the zipper, the lights, blocks and the order of ties right" {
  set_time_limit(120s)
  puzzle = build(each(9, 13, 15, 19, 21, 47))
  var before = copy puzzle.start
  for step in puzzle.escape {
    for at in floor {
      (told, after) = (swings(before, at), whine(before, at))
      for swing in told {
        expect swing.zipper == deed_seen(before, after, swing.who)
        expect swing.runners_up == swing.runners_up.sorted_by(it => (it.row, it.column))
        expect not (swing.blocked_from is some(wanted) and swing.reachable.has(wanted))
        unhindered = aim_alone(before, swing.who, at)
        expect swing.blocked_from == if unhindered == swing.hand { none } else { some(unhindered) }
      }

      for who, sleeper in after.campers {
        is_newly_lit = sleeper.is_lit and not before.campers[who].is_lit
        expect told.count(swing => swing.lights == who) == Int(is_newly_lit)
      }
    }

    before = whine(before, step)
  }
}
