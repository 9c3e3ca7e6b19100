// The sound setting. Every sound goes through here, so with it off the page is silent.
import storage
import ./speakers
import ./tunes { Note }

live setting = storage.slot("is_sound_on", true, on.outside_change: hush_if_off())
pub live is_on = @setting.value

pub fn toggle() {
  @setting.set(not @is_on)
  hush_if_off()
}

fn hush_if_off() {
  if not @is_on { speakers.hush() }
}

// An empty tune mustn't take the place of one that's waiting for the speakers.
pub fn make(tune: List<Note>) {
  if @is_on and not tune.is_empty() { speakers.play_tune(tune) }
}
