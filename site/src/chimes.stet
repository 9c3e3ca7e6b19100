// The pond's sounds, which are all made on the spot.
import browser
import storage
import ./game { Arrival, Game }
import ./water { Touch }

live preference = storage.slot("is_sound_on", true, on.outside_change: hush_if_off())
pub live is_on = @preference.value

// A browser allows sound only after a click or a key press, so this is made for the first note.
var audio: AudioContext? = none

// Whether a finger or a pen is on the screen. A browser may allow no sound until it lifts.
var is_finger_down = false

// How long the speakers may take to start, once they're allowed to.
const longest_start = 1s

// The note starts at `swoop` times its frequency, and slides there.
data Note { frequency: F64, volume: F64, seconds: F64, delay: F64 = 0.0, swoop: F64 = 1.0 }

// The notes of a pentatonic scale, in semitones. Any of them sound well together.
const scale = [0, 2, 4, 7, 9]

fn pitch(step: Int) -> F64 {
  220.0 * (F64(12 * (step / 5) + scale[step % 5]) / 12.0).exp2()
}

pub fn toggle() {
  @preference.set(not @is_on)
  hush_if_off()
}

fn hush_if_off() {
  if not @is_on { hush() }
}

// Closing the context ends all of its notes for good, even those that haven't begun.
action hush() {
  overlap if running

  play.stop()
  context = @audio.take() else return
  await context.close()
}

// A browser pauses the notes of a page that's put away, and would finish them when it's back.
task hush_when_put_away {
  window.on_pagehide(_ => hush())
  document.on("freeze", _ => hush())
}

// It does the same when something else takes the speakers, such as a call.
task hush_when_interrupted {
  restart on @audio

  context = @audio else return
  context.on_statechange(_ => if context.state is :suspended | :interrupted { hush() })
}

task follow_finger {
  window.on_pointerdown(event => @is_finger_down = event.pointer_type != "mouse", capture: true)
  window.on_pointerup(_ => @is_finger_down = false, capture: true)
  window.on_pointercancel(_ => @is_finger_down = false, capture: true)
}

// Only a move that's made has notes of its own, but a win has the chime however it was reached.
pub fn sound(arrival: Arrival, game: Game) {
  notes = match arrival {
    :made(:wait) => lap(game.beat())
    :made(:touch(touch)) => drip(touch, game.water_at(game.beat() - 1).canceled_by(touch).size)
    :undone(_) | :jumped => []
  }

  tune = if game.is_won() { notes + moonrise() } else { notes }
  if not tune.is_empty() { play(tune) }
}

// A wait is a soft lap against the bank.
fn lap(beat: Int) -> List<Note> {
  [Note { frequency: pitch(beat % 3), volume: 0.05, seconds: 0.35, swoop: 1.12 }]
}

// A crest is a drop that rises in pitch, and a trough one that falls. A bell rings for each ripple
// that the touch canceled.
fn drip(touch: Touch, canceled: Int) -> List<Note> {
  step = 5 + (touch.square.x + touch.square.y) % 5
  swoop = if touch.wave == :crest { 0.55 } else { 1.6 }
  var notes: List<Note> = [Note { frequency: pitch(step), volume: 0.18, seconds: 0.3, swoop }]
  for bell in 0..canceled {
    delay = 0.1 + 0.07 * F64(bell)
    notes.push(Note { frequency: pitch(step + 2 + bell), volume: 0.05, seconds: 1.3, delay })
  }

  notes
}

fn moonrise() -> List<Note> {
  steps = [0, 3, 5, 7, 8, 10, 13]
  List.filled_by(steps.size, i => Note {
    frequency: pitch(steps[i]),
    volume: 0.07,
    seconds: 3.5,
    delay: 0.55 + 0.14 * F64(i),
  })
}

// A context that isn't running would keep its notes until it was, however much later. So they wait
// here instead, until the browser refuses them, they're too late, or another sound takes their
// place.
action play(notes: List<Note>) {
  restart if running

  if not @is_on { return }
  if @audio is none and window.supports("AudioContext") { @audio = AudioContext() }
  context = @audio else return
  if context.state != :running {
    await race(() => await context.resume(), () => await last_chance(context)) catch _ { return }
  }

  if context.state != :running { return }
  for note in notes { schedule(context, note) }
}

// A browser that has refused sound has to be asked again once the finger has lifted.
fn last_chance(context: AudioContext) {
  await until not @is_finger_down
  await race(() => await context.resume(), () => await sleep(longest_start))
}

fn schedule(context: AudioContext, note: Note) {
  start = context.current_time + note.delay
  tone = OscillatorNode(context, type: :sine)
  tone.frequency.set_value_at_time(note.swoop * note.frequency, start)
  tone.frequency.exponential_ramp_to_value_at_time(note.frequency, start + 0.07)
  loudness = GainNode(context, gain: 0)
  loudness.gain.set_value_at_time(0, start)
  loudness.gain.linear_ramp_to_value_at_time(note.volume, start + 0.012)
  loudness.gain.exponential_ramp_to_value_at_time(0.0001, start + note.seconds)
  tone.connect(loudness)
  loudness.connect(context.destination)
  tone.start(start)
  tone.stop(start + note.seconds)
}
