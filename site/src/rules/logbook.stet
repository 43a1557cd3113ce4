// The nights whose tents were escaped on time, and the runs that they make.
import time { Date, DayNumber }
import ./trail { TentNumber }
import ./wild { tent_of_the_night }

// Whether escaping any grade of this number's tent marks the date on which that happens.
pub fn is_on_time(number: TentNumber, date: Date) -> Bool {
  claim result == (number == date.year * 10_000 + date.month * 100 + date.day)

  tent_of_the_night(date) == number
}

// Nights go by the calendar and not by hours, so a change of the clocks can't break a run.
pub type Logbook { days: Set<DayNumber> = Set() }

pub fn Logbook.new() -> Logbook {
  claim every night: Date { not result.has(night) }

  Logbook {}
}

pub fn Logbook.has(self, night: Date) -> Bool { @has_day(night.day_number()) }

fn Logbook.has_day(self, day: Int) -> Bool {
  claim result == @is_marked(day)

  DayNumber.of(day) is some(it) and @days.has(it)
}

// Nothing takes a mark away.
pub fn Logbook.mark(edit self, night: Date) {
  claim every other: Date { @has(other) == (other == night or (old self).has(other)) }

  _ = @days.add(night.day_number())
}

// Whether this many nights in a row were on time, ending with `last`.
spec fn Logbook.has_row(self, length: Int, last: Int) -> Bool {
  length >= 0 and every day in last - length + 1..=last { @is_marked(day) }
}

spec fn Logbook.is_marked(self, day: Int) -> Bool {
  any it in @days { it == day }
}

// The unbroken row that ends tonight, or last night if tonight isn't on time yet.
pub fn Logbook.run(self, tonight: Date) -> Int {
  spec last = Int(tonight.day_number()) - Int(not @has(tonight))
  claim @has_row(result, last) and not @has_day(last - result)

  today: Int = tonight.day_number()
  @row_ending(if @has(tonight) { today } else { today - 1 })
}

pub fn Logbook.longest_run(self) -> Int {
  claim any last: Int { @has_row(result, last) }
  claim every length: Int {
    every last: Int {
      if @has_row(length, last) { length <= result }
    }
  }

  // Each row is counted once, from its last night.
  var longest = 0
  for day in @days {
    invariant any last: Int { @has_row(longest, last) }
    invariant every done in @days { _rest.has(done) or @is_row_within(done, longest) }

    if not @has_day(day + 1) { longest = max(longest, @row_ending(day)) }
  }

  prove every length: Int {
    every last: Int {
      if @has_row(length, last) { length <= longest }
    }
  } by {
    no_row_is_longer(self, length, last, longest)
  }

  longest
}

fn Logbook.row_ending(self, last: Int) -> Int {
  claim @has_row(result, last) and not @has_day(last - result)

  var length = 0
  while @has_day(last - length) { length += 1 }
  length
}

// Whether a row that goes no further than `last` has at most `limit` nights.
spec fn Logbook.is_row_within(self, last: DayNumber, limit: Int) -> Bool {
  @has_day(last + 1) or not @has_row(limit + 1, last)
}

// Any row can be followed on to its last night.
proof fn no_row_is_longer(logbook: Logbook, length: Int, last: Int, limit: Int) {
  require limit >= 0 and every day in logbook.days { logbook.is_row_within(day, limit) }
  claim if logbook.has_row(length, last) { length <= limit }
  decreases 2_932_896 - last

  if length > 0 and logbook.has_row(length, last) and logbook.has_day(last + 1) {
    no_row_is_longer(logbook, length + 1, last + 1, limit)
  }
}

// A run is never lost while there's still time to keep it, and is never longer than the longest.
pub proof fn a_run_lasts_until_a_night_is_missed(logbook: Logbook, night: Date, next: Date) {
  require next.day_number() == night.day_number() + 1 and logbook.has(night)
  claim logbook.run(next) == logbook.run(night) + Int(logbook.has(next))
  claim 1 <= logbook.run(night) <= logbook.longest_run()
}
