// Everything that the page keeps in the browser's local storage, and what's done about damage.
//
// Players' browsers hold these keys, so none can change. `stet check` sees to that for a slot, but
// only if its key is written out whole. Every other key is made by `key`.
import storage
import widgets/toasts
import ./rules/grades { Grade, TentName }
import ./rules/progress { Progress }
import ./rules/puzzle { Stars }

// Medium and the trail keep the keys from before there were grades. The others have their own,
// since a tab that's still running the older page would drop whatever was added to those.
fn key(name: Str, grade: Grade = :medium) -> Text {
  suffix = if grade == :medium { "" } else { ".{grade.name}" }
  "whine-in-the-tent.{name}{suffix}"
}

// Whether the sound is off.
pub live muted = storage.slot("whine-in-the-tent.muted", false)

// The last choice on the panel's switch, as in "hard", with its quotes.
live choice = storage.slot("whine-in-the-tent.grade", Grade.medium)

pub live chosen_grade = @choice.value

pub fn choose_grade(grade: Grade) { @choice.set(grade) }

// A tent's unfinished moves, as in {"flights":[{"column":4,"row":0}]}. Each tent has a key of its
// own, so that no other tab or tent can spoil them.
pub fn moves_key(tent: TentName) -> Text { key("moves.{tent.number}", grade: tent.grade) }

// This and a date, such as 2027-03-09, make the key of a night that was on time, which holds the
// mark. Each has a key of its own, so that neither another tab nor a damaged entry can cost it.
pub const night_prefix = key("night.")
pub const night_mark = "on time"

// The number and the best stars of each tent that's been escaped, as in {"best":[[1,3],[2,1]]}.
pub fn stars_key(grade: Grade) -> Text { key("progress", grade: grade) }

// These are the slots of those three keys. A slot can't be put in a list or returned, so reading
// and recording each have to pick one.
live easy = storage.slot("whine-in-the-tent.progress.easy", Progress(), from_text: Progress.read)
live medium = storage.slot("whine-in-the-tent.progress", Progress(), from_text: Progress.read)
live hard = storage.slot("whine-in-the-tent.progress.hard", Progress(), from_text: Progress.read)

pub fn read_stars<R: Owned>(grade: Grade, question: fn(Progress) -> R) -> R {
  match grade {
    :easy => question(@easy.value)
    :medium => question(@medium.value)
    :hard => question(@hard.value)
  }
}

pub fn record_stars(tent: TentName, earned: Stars) {
  match tent.grade {
    :easy => @easy.change(it => it.record(tent.number, earned))
    :medium => @medium.change(it => it.record(tent.number, earned))
    :hard => @hard.change(it => it.record(tent.number, earned))
  }
}

// Where the text of damaged stars or of a damaged night is set aside. The page never reads these.
pub fn unread_stars_key(grade: Grade) -> Text { "{stars_key(grade)}.unread" }

pub fn unread_night_key(date: Str) -> Text { key("unread-night.{date}") }

pub type Loss = stars | nights

var told_of = Set<Loss>()

// Tells of a loss, once in a visit, and copies the damaged text to `unread_key`. Returns whether
// there was room for that, since only then may the original be mended.
pub fn set_aside(loss: Loss, damaged: Str, unread_key: Str) -> Bool {
  if @told_of.add(loss) {
    toasts.show("Some saved {loss.name} couldn't be read.", kind: :warning, duration: 0s)
  }

  Storage.set(:local, unread_key, damaged)
}
