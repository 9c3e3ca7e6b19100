// When the speakers may play. A browser would hold over any notes that it can't play yet, however
// long that takes. So `play_tune` gives it none until it's ready, and `hush` ends any that it
// pauses.
import browser
import ./tunes { Note }

// How long the speakers may take to start, once they're allowed to.
const longest_start = 1s

// A browser allows sound only after a click or a key press, so this is made for the first note.
var audio: AudioContext? = none

// Whether a finger or a pen is on the screen. A browser may allow no sound until it lifts.
var is_finger_down = false

// The tune waits here until the context is running. It's dropped if the browser refuses it, it's
// too late, or another takes its place.
pub action play_tune(tune: List<Note>) {
  restart if running

  if @audio is none and window.supports("AudioContext") { @audio = AudioContext() }
  context = @audio else return
  if context.state != :running {
    await race(() => await context.resume(), () => await retry_after_lift(context)) catch _ {
      return
    }
  }

  if context.state != :running { return }
  for note in tune { tunes.schedule(context, note) }
}

// A browser that has refused sound has to be asked again once the finger has lifted.
fn retry_after_lift(context: AudioContext) {
  await until not @is_finger_down
  await race(() => await context.resume(), () => await sleep(longest_start))
}

task follow_finger {
  window.on_pointerdown(event => @is_finger_down = event.pointer_type != "mouse", capture: true)
  window.on_pointerup(_ => @is_finger_down = false, capture: true)
  window.on_pointercancel(_ => @is_finger_down = false, capture: true)
}

// Closing the context ends all of its notes for good, even those that haven't begun.
pub action hush() {
  overlap if running

  play_tune.stop()
  context = @audio.take() else return
  await context.close()
}

// A browser pauses the notes of a page that's put away, and would finish them when it's back.
task hush_when_put_away {
  window.on_pagehide(_ => hush())
  document.on("freeze", _ => hush())
}

// It does the same when something else takes the speakers, such as a call.
task hush_when_interrupted {
  restart on @audio

  context = @audio else return
  context.on_statechange(_ => if context.state is :suspended | :interrupted { hush() })
}
