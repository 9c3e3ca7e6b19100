// The keyboard's shortcuts. The help lists them from the same table that runs them.
import unicode
import widgets/shortcuts { Command, Listener }
import ./address
import ./aim
import ./basin { Direction }
import ./coach
import ./play
import ./presses

pub table Action | label: Str                   | keys: Str {
  wait           | "Wait a beat"                | "space"
  swap           | "Swap crest and trough"      | "x"
  undo           | "Undo"                       | "z"
  redo           | "Redo"                       | "y"
  delete         | "Remove touch"               | "delete"
  backspace      | "Remove touch"               | "backspace"
  start_over     | "Start over"                 | "r"
  hint           | "Hint"                       | "h"
  next           | "Next pond, once it’s still" | "n"
}

pub const commands = Action.all.map(id => Command { id, label: id.label, keys: id.keys })

var listener = Listener()

pub fn is_left_to_browser(event: KeyEvent) -> Bool { event.alt or event.ctrl or event.meta }

pub fn press(event: KeyEvent) {
  if arrow(event.key) is some(direction) and not is_left_to_browser(event) {
    event.prevent_default()
    aim.move_cursor(direction)
  }

  chosen = @listener.press(KeyEvent { ..event, key: meant_by(event) }, commands) else return
  if not presses.shortcut_counts(event, chosen) { return }
  match chosen {
    :wait => play.wait()
    :swap => aim.choose_wave(aim.chosen_wave.opposite())
    :undo => play.undo()
    :redo => play.redo()
    :delete | :backspace => play.remove_touch()
    :start_over => play.start_over()
    :hint => coach.ask()
    :next => if play.game.is_won() { address.go_on() }
  }
}

// A non-Latin layout can't type the shortcuts, so its letters stand for those of a US keyboard.
fn meant_by(event: KeyEvent) -> Text {
  letter = event.code.strip_prefix("Key") else return event.key
  is_non_latin = event.key != "" and event.key.chars.all(is_non_latin_letter)
  if is_non_latin { letter.lower_ascii() } else { event.key }
}

// Alphabets such as Thai have letters that Unicode counts as marks.
fn is_non_latin_letter(char: Char) -> Bool {
  (unicode.is_letter(char) or unicode.mark_category(char) is not none)
    and unicode.script(char) is not :latin | :common | :inherited
}

table arrow(key: Str) -> Direction? {
  "ArrowUp"    => :north
  "ArrowRight" => :east
  "ArrowDown"  => :south
  "ArrowLeft"  => :west
  else         => none
}
