// The pond's sounds, which are all made on the spot.
import browser
import storage
import ./game { Game }
import ./water { Touch }

live preference = storage.slot("is_sound_on", true, on.outside_change: hush_if_off())
pub live is_on = @preference.value

// A browser allows sound only after a click or a key press, so this is made for the first note.
var audio: AudioContext? = none

// The notes of a pentatonic scale, in semitones. Any of them sound well together.
const scale = [0, 2, 4, 7, 9]

fn pitch(step: Int) -> F64 {
  220.0 * (F64(12 * (step / 5) + scale[step % 5]) / 12.0).exp2()
}

pub fn toggle() {
  @preference.set(not @is_on)
  hush_if_off()
}

// Closing the context ends all of its notes for good, even those that haven't begun.
action hush_if_off() {
  overlap if running

  if @is_on { return }
  context = @audio.take() else return
  await context.close()
}

pub fn sound_last_move(game: Game) {
  before = game.water_at(game.beat() - 1)
  match game.moves()[game.beat() - 1] {
    :wait => lap(game.beat())
    :touch(touch) => drip(touch, before.canceled_by(touch).size)
  }
}

// A wait is a soft lap against the bank.
fn lap(beat: Int) {
  play_note(pitch(beat % 3), volume: 0.05, seconds: 0.35, swoop: 1.12)
}

// A crest is a drop that rises in pitch, and a trough one that falls. A bell rings for each ripple
// that the touch canceled.
fn drip(touch: Touch, canceled: Int) {
  step = 5 + (touch.square.x + touch.square.y) % 5
  play_note(
    pitch(step),
    volume: 0.18,
    seconds: 0.3,
    swoop: if touch.wave == :crest { 0.55 } else { 1.6 },
  )
  for bell in 0..canceled {
    play_note(pitch(step + 2 + bell), volume: 0.05, seconds: 1.3, delay: 0.1 + 0.07 * F64(bell))
  }
}

pub fn moonrise() {
  for i, step in [0, 3, 5, 7, 8, 10, 13] {
    play_note(pitch(step), volume: 0.07, seconds: 3.5, delay: 0.55 + 0.14 * F64(i))
  }
}

// The note starts at `swoop` times its frequency, and slides there.
fn play_note(frequency: F64, volume: F64, seconds: F64, delay: F64 = 0.0, swoop: F64 = 1.0) {
  if not @is_on { return }
  if @audio is none and window.supports("AudioContext") { @audio = AudioContext() }
  context = @audio else return
  start = context.current_time + delay
  tone = OscillatorNode(context, type: :sine)
  tone.frequency.set_value_at_time(swoop * frequency, start)
  tone.frequency.exponential_ramp_to_value_at_time(frequency, start + 0.07)
  loudness = GainNode(context, gain: 0)
  loudness.gain.set_value_at_time(0, start)
  loudness.gain.linear_ramp_to_value_at_time(volume, start + 0.012)
  loudness.gain.exponential_ramp_to_value_at_time(0.0001, start + seconds)
  tone.connect(loudness)
  loudness.connect(context.destination)
  tone.start(start)
  tone.stop(start + seconds)
}
