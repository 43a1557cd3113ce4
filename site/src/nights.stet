// The player's own date, and the logbook of nights that were on time.
import locale
import storage
import time { Date }
import widgets/toasts
import ./rules/logbook { Logbook, is_on_time }
import ./rules/trail { TentNumber, trail_length }
import ./rules/wild { tent_of_the_night }
import ./saves { night_mark, night_prefix }

// This is none only if the clock is outside the years 0 to 9999.
pub var today: Date? = locale.local_date(Clock.now())

pub live tonight: TentNumber = tent_for(@today) else trail_length + 1

fn tent_for(date: Date?) -> TentNumber? { tent_of_the_night(try date) }

// A page isn't told when the clock jumps or the time zone changes, so this looks at each whole
// second, which is also when midnight comes.
task follow_the_date {
  loop {
    await sleep(Duration.from_ms(1000 - Clock.now().ms().floor_mod(1000)))
    @today = locale.local_date(Clock.now())
  }
}

pub var logbook = Logbook()

pub live run = if @today is some(date) { @logbook.run(date) } else { 0 }

// Marks tonight if this is its tent, and returns whether it is.
pub fn log_escape(number: TentNumber) -> Bool {
  catch_up()
  night = @today else return false
  if not is_on_time(number, night) { return false }
  @logbook.mark(night)
  if not Storage.set(:local, "{night_prefix}{night}", night_mark) {
    toasts.show("Tonight couldn't be saved in the logbook.", kind: :warning, duration: 0s)
  }

  true
}

live other_tabs = storage.watch(night_prefix, on.outside_change: catch_up())

task open_logbook { catch_up() }

// Reads the clock and the saved nights, since a tab that has been asleep may be behind on both.
pub fn catch_up() {
  @today = locale.local_date(Clock.now())
  for key in Storage.keys(:local) {
    date = key.strip_prefix(night_prefix) else continue
    entry = Storage.get(:local, key) else continue
    if entry == night_mark and Date.parse(date) is some(night) {
      @logbook.mark(night)
    } else if saves.set_aside(:nights, entry, saves.unread_night_key(date)) {
      _ = Storage.set(:local, key, none)
    }
  }
}
