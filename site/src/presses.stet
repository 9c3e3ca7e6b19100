// In play, a double click or a held key is one press, except that Wait, Undo, Redo and the
// timeline's keys count each.
//
// This keeps the rule for the shortcuts, for Hint, for the pond's squares, and for closing a
// dialog. On the other buttons of play, a second press does no more than the first.
import browser
import ./keys { Action }

pub fn shortcut_counts(event: KeyEvent, chosen: Action) -> Bool {
  not event.repeat or chosen is :wait | :undo | :redo
}

pub fn is_first_click(event: PointerEvent) -> Bool { event.click_count <= 1 }

// A cell that takes a click, a right click or Enter, but not a second half or a repeat, which would
// waste a touch. `on.press` is told whether it was a right click, or had Shift held.
pub view PressableCell(is_tab_stop: Bool, on.press: Bool, ...div) {
  // A contextmenu event doesn't say whether it's a repeat, so this is noted from the press before.
  var is_repeat = false

  fn key_down(event: KeyEvent) {
    @is_repeat = event.repeat
    if event.repeat or keys.is_left_to_browser(event) { return }
    if event.key == "Enter" { on.press(event.shift) }
  }

  <div
    ...
    role="gridcell"
    tabindex={if is_tab_stop { 0 } else { -1 }}
    on.click={if is_first_click(event) { on.press(event.shift) }}
    on.contextmenu.prevent={if not @is_repeat { on.press(true) }}
    on.pointerdown={@is_repeat = false}
    on.mousedown={@is_repeat = not is_first_click(event)}
    on.keydown={key_down(event)}
  ></div>
}

// The rest is for dialogs. The second half of a double click or tap that closes one would land on
// whatever it had covered, so it's stopped at the window, before any control hears it.

// The longest pause in a double press, on most systems.
const longest_pause = 500ms

// Where a dialog or its backdrop has just been clicked.
var first_half: (F64, F64)? = none

// Whether the latest press is a second half.
var is_stopping = false

// Stet drops some such clicks by itself, but never the pointer's going down, which is what the
// timeline acts on.
task stop_second_halves {
  window.on_pointerdown(event => judge(event), capture: true)
  window.on_mousedown(event => follow(event), capture: true)
  window.on_click(event => follow(event), capture: true)
}

fn is_dialog_open() -> Bool { document.query_selector("dialog[open]") is not none }

fn judge(event: browser.PointerEvent) {
  @is_stopping = is_near_first_half(event) and not is_dialog_open()
  if @is_stopping { event.stop_propagation() }
}

// A finger doesn't come down twice on the very same spot.
fn is_near_first_half(event: browser.PointerEvent) -> Bool {
  (x, y) = @first_half else return false
  reach = if event.pointer_type == "mouse" { 10.0 } else { 50.0 }
  (event.client_x - x).hypot(event.client_y - y) <= reach
}

fn follow(event: MouseEvent) {
  // A click that a key makes has a count of 0, and is no part of a press.
  if event.detail == 0 { return }

  if @is_stopping {
    event.prevent_default()
    event.stop_propagation()
  } else if event.type == "click" and is_dialog_open() {
    expect_second_half(event.client_x, event.client_y)
  }
}

// Growing and painting a pond can keep a press waiting, so the pause is timed from the next frame.
action expect_second_half(x: F64, y: F64) {
  restart if running

  @first_half = (x, y)
  _ = await Window.next_frame()
  await sleep(longest_pause)
  @first_half = none
}
