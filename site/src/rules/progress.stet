// The stars that someone has earned, which the page saves.
import json { Json }
import ./puzzle { Stars }
import ./trail { TentNumber, trail_length }

pub type Progress { best: Map<TentNumber, Stars> = Map() }
pub Progress is Json

pub fn Progress.new() -> Progress { Progress {} }

// This is 0 for a tent that hasn't been escaped.
pub fn Progress.stars(self, tent: TentNumber) -> Int { @best.get(tent) else 0 }

pub fn Progress.record(edit self, tent: TentNumber, stars: Stars) {
  claim @stars(tent) == max(stars, old @stars(tent))
  claim every other: TentNumber { other == tent or @stars(other) == (old self).stars(other) }

  if stars > @stars(tent) { @best[tent] = stars }
}

pub fn Progress.stars_on_trail(self) -> Int {
  var total = 0
  for tent in 1..=trail_length { total += @stars(tent) }
  total
}

// Where a visit begins: the first tent of the trail that hasn't been escaped, or else tonight's.
pub fn Progress.suggested_tent(self, tonight: TentNumber) -> TentNumber {
  claim if every tent in 1..=trail_length { @best.has(tent) } {
    result == tonight
  } else {
    not @best.has(result)
      and result <= trail_length
      and every earlier in 1..result { @best.has(earlier) }
  }

  for tent in 1..=trail_length {
    if @stars(tent) == 0 { return tent }
  }

  tonight
}

// Returns none if nothing at all can be made of the save.
pub fn Progress.read(save: Str) -> Progress? { read_whole(save) else salvage(try entries_of(save)) }

// Whether reading the save drops anything.
pub fn is_damaged(save: Str) -> Bool {
  read_whole(save) is none and (entries_of(save) else return true).has(none)
}

fn read_whole(save: Str) -> Progress? {
  json.decode_saved<Progress>(save) catch _ { none }
}

// A save whose entries are still text, so that each can be read or dropped by itself.
data Save is Json { best: List<json.RawJson> }

type Entry = (TentNumber, Stars)

// Returns none if the save can't even be split into entries. An entry that's bad is none.
fn entries_of(save: Str) -> List<Entry?>? {
  (try json.try_decode<Save>(save)).best.map(entry => json.try_decode<Entry>(entry.text()))
}

fn salvage(entries: [Entry?]) -> Progress {
  // No good entry is lost or lowered, and no stars come from anywhere else.
  claim every entry in entries {
    if entry is some((tent, stars)) { result.stars(tent) >= stars }
  }

  claim every tent, stars in result.best { entries.has((tent, stars)) }

  var progress = Progress()
  for entry in entries {
    if entry is some((tent, stars)) { progress.record(tent, stars) }
  }

  progress
}
