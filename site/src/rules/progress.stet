// The stars that someone has earned, which the page saves.
import json { Json }
import ./puzzle { Stars }
import ./trail { TentNumber, trail_length }

pub type Progress { best: Map<TentNumber, Stars> = Map() }
pub Progress is Json

pub fn Progress.new() -> Progress { Progress {} }

// This is 0 for a tent that hasn't been escaped.
pub fn Progress.stars(self, tent: TentNumber) -> Int { @best.get(tent) else 0 }

pub fn Progress.record(edit self, tent: TentNumber, stars: Stars) {
  claim @stars(tent) == max(stars, old @stars(tent))
  claim every other: TentNumber { other == tent or @stars(other) == (old self).stars(other) }

  if stars > @stars(tent) { @best[tent] = stars }
}

pub fn Progress.stars_on_trail(self) -> Int {
  var total = 0
  for tent in 1..=trail_length { total += @stars(tent) }
  total
}

// Where a visit begins: the first tent of the trail that hasn't been escaped, or else tonight's.
pub fn Progress.suggested_tent(self, tonight: TentNumber) -> TentNumber {
  claim if every tent in 1..=trail_length { @best.has(tent) } {
    result == tonight
  } else {
    not @best.has(result)
      and result <= trail_length
      and every earlier in 1..result { @best.has(earlier) }
  }

  for tent in 1..=trail_length {
    if @stars(tent) == 0 { return tent }
  }

  tonight
}
