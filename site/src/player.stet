// What the page remembers about the person who's playing.
import locale
import storage
import ./rules/progress { Progress }
import ./rules/puzzle { Stars }
import ./rules/trail { TentNumber, tent_of_the_night, trail_length }

live saved = storage.slot("whine-in-the-tent.progress", Progress())

pub live progress = @saved.value

pub fn record(tent: TentNumber, stars: Stars) { @saved.change(it => it.record(tent, stars)) }

pub var tonight: TentNumber = tent_for_now()

// The page may be left open past midnight.
task follow_the_date {
  loop {
    await sleep(1m)
    @tonight = tent_for_now()
  }
}

fn tent_for_now() -> TentNumber {
  date = locale.local_date(Clock.now()) else return trail_length + 1
  tent_of_the_night(date) else trail_length + 1
}

// Where to begin, if the address doesn't say. It's chosen once in a visit, so that Back returns
// there even after that tent has been escaped.
pub var first_tent: TentNumber = @progress.suggested_tent(@tonight)
