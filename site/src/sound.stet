// The sounds of a move, all made from oscillators.
import browser
import ./rules/swings { Swing }
import ./rules/whine { Fate }
import ./saves

pub live is_muted = saves.muted.value

pub fn toggle() { saves.muted.set(not @is_muted) }

// A browser allows sound only after a click or a key press, so this is made for the first move.
var audio: AudioContext? = none

// A move's notes are scheduled all at once, so some may still be due when the sound is turned off.
task fall_silent {
  run while @is_muted

  context = @audio.take() else return
  await context.close()
}

// In seconds. These match the times in style.css, so that a slap is heard as it's seen.
const first_swing = 0.45
const turn_time = 0.18
const swing_time = 0.2

// A note that slides from one pitch to another as it fades.
data Note { start: F64, length: F64, from: F64, to: F64, volume: F64, is_buzzy: Bool = false }

pub fn play_move(swings: [Swing], fate: Fate) {
  claim if old @is_muted { play never called }

  if @is_muted { return }
  if @audio is none and window.supports("AudioContext") { @audio = AudioContext() }
  context = @audio else return
  for note in [buzz] + swings.flat_map(notes_of_swing) + notes_of_fate(fate) { play(context, note) }
}

const buzz = Note { start: 0.0, length: 0.7, from: 560.0, to: 720.0, volume: 0.04, is_buzzy: true }

fn notes_of_swing(swing: Swing) -> List<Note> {
  start = first_swing + F64(swing.who) * turn_time
  landing = start + swing_time
  var notes: List<Note> = [
    Note { start: landing, length: 0.12, from: 260.0, to: 50.0, volume: 0.35 },
  ]
  if swing.zipper is :unzips | :opens | :zips_back {
    notes.push(Note { start, length: 0.35, from: 45.0, to: 190.0, volume: 0.14, is_buzzy: true })
  }

  if swing.lights is not none {
    notes.push(Note { start: landing, length: 0.3, from: 1300.0, to: 1760.0, volume: 0.1 })
  }

  notes
}

fn notes_of_fate(fate: Fate) -> List<Note> {
  match fate {
    :trapped => []
    :swatted => [
      Note { start: 1.0, length: 0.8, from: 620.0, to: 90.0, volume: 0.06, is_buzzy: true },
    ]
    :free => [chime(1.0, 523.0), chime(1.15, 659.0), chime(1.3, 784.0), chime(1.45, 1047.0)]
  }
}

fn chime(start: F64, pitch: F64) -> Note {
  Note { start, length: 0.6, from: pitch, to: pitch, volume: 0.14 }
}

fn play(context: AudioContext, note: Note) {
  start = context.current_time + note.start
  end = start + note.length
  tone = OscillatorNode(context, type: if note.is_buzzy { :sawtooth } else { :triangle })
  tone.frequency.set_value_at_time(note.from, start)
  tone.frequency.exponential_ramp_to_value_at_time(note.to, end)

  volume = GainNode(context)
  volume.gain.set_value_at_time(0.001, start)
  volume.gain.exponential_ramp_to_value_at_time(note.volume, start + 0.01)
  volume.gain.linear_ramp_to_value_at_time(0.0, end)
  tone.connect(volume)
  volume.connect(context.destination)
  tone.start(start)
  tone.stop(end)
}
