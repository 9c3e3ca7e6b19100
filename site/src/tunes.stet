// What the pond sounds like. Every note is made on the spot.
import browser
import ./game { Arrival, Game }
import ./water { Touch }

// The note starts at `swoop` times its frequency, and slides there.
pub type Note { frequency: F64, volume: F64, seconds: F64, delay: F64 = 0.0, swoop: F64 = 1.0 }

// The notes of a pentatonic scale, in semitones. Any of them sound well together.
const scale = [0, 2, 4, 7, 9]

fn pitch(step: Int) -> F64 {
  220.0 * (F64(12 * (step / 5) + scale[step % 5]) / 12.0).exp2()
}

// Only a move that's made has notes of its own, but a win has the chime however it was reached.
pub fn tune_for(arrival: Arrival, game: Game) -> List<Note> {
  notes = match arrival {
    :made(:wait) => lap(game.beat())
    :made(:touch(touch)) => drip(touch, game.water_at(game.beat() - 1).canceled_by(touch).size)
    :undone(_) | :jumped => []
  }

  if game.is_won() { notes + moonrise() } else { notes }
}

// A wait is a soft lap against the bank.
fn lap(beat: Int) -> List<Note> {
  [Note { frequency: pitch(beat % 3), volume: 0.05, seconds: 0.35, swoop: 1.12 }]
}

// A crest is a drop that rises in pitch, and a trough one that falls. A bell rings for each ripple
// that the touch canceled.
fn drip(touch: Touch, canceled: Int) -> List<Note> {
  step = 5 + (touch.square.x + touch.square.y) % 5
  swoop = if touch.wave == :crest { 0.55 } else { 1.6 }
  var notes: List<Note> = [Note { frequency: pitch(step), volume: 0.18, seconds: 0.3, swoop }]
  for bell in 0..canceled {
    delay = 0.1 + 0.07 * F64(bell)
    notes.push(Note { frequency: pitch(step + 2 + bell), volume: 0.05, seconds: 1.3, delay })
  }

  notes
}

fn moonrise() -> List<Note> {
  steps = [0, 3, 5, 7, 8, 10, 13]
  List.filled_by(steps.size, i => Note {
    frequency: pitch(steps[i]),
    volume: 0.07,
    seconds: 3.5,
    delay: 0.55 + 0.14 * F64(i),
  })
}

pub fn schedule(context: AudioContext, note: Note) {
  start = context.current_time + note.delay
  tone = OscillatorNode(context, type: :sine)
  tone.frequency.set_value_at_time(note.swoop * note.frequency, start)
  tone.frequency.exponential_ramp_to_value_at_time(note.frequency, start + 0.07)
  loudness = GainNode(context, gain: 0)
  loudness.gain.set_value_at_time(0, start)
  loudness.gain.linear_ramp_to_value_at_time(note.volume, start + 0.012)
  loudness.gain.exponential_ramp_to_value_at_time(0.0001, start + note.seconds)
  tone.connect(loudness)
  loudness.connect(context.destination)
  tone.start(start)
  tone.stop(start + note.seconds)
}
