// In play, a double click or a held key is one press, except that Wait, Undo and Redo count each.
import test_tabs { BrowserTab, css, role, wait }
import ./keys
import ./helpers { crest }
import ./tab {
  Device, beat, heading, hold, middle, open_pond, perform, press_at, square, visit_afresh,
}

with test_tabs

type Position = strayed | taken_back | won

// The keyboard's cursor is left on a square of water.
fn set_up(tab: BrowserTab, position: Position) {
  visit_afresh(tab, if position == :won { "/?pond=1" } else { "/?pond=3" })
  for key in ["space", "space", "up", "down", "enter"] { tab.press(key) }
  if position == :taken_back {
    for key in ["space", "z", "z"] { tab.press(key) }
  }
}

fn screen_after(tab: BrowserTab, position: Position, steps: fn()) -> Text {
  set_up(tab, position)
  steps()
  tab.screen()
}

test "a double click on a control or a square does what one click does" {
  set_time_limit(300s)
  position = each(Position.all)
  tab = open_pond("/")
  set_up(tab, position)
  for target in tab.texts(css(":is(.removal, .controls) button:enabled")) + [square(1, 1)] {
    clicks = if target is "Wait a beat" | "Undo" | "Redo" { 2 } else { 1 }
    expect screen_after(tab, position, () => tab.double_click(target))
      == screen_after(tab, position, () => {
        for _ in 0..clicks { tab.click(target) }
      })
  }
}

test "holding a key does what one press does" {
  set_time_limit(300s)
  position = each(Position.all)
  tab = open_pond("/")
  for key in keys.commands.map(command => Text(command.keys)) + ["enter", "ContextMenu"] {
    presses = if key is "space" | "z" | "y" { 2 } else { 1 }
    expect screen_after(tab, position, () => hold(tab, key)) == screen_after(tab, position, () => {
      for _ in 0..presses { tab.press(key) }
    })
  }
}

// All that a press could change.
fn everything(tab: BrowserTab) -> List<Text?> {
  tab.stored_keys(:local).map(name => tab.stored(:local, name))
    + [tab.address(), tab.screen(), tab.texts(css("[aria-pressed=true]")).join("")]
}

// This finds the controls on the page, so one that's added later is tried too.
test "a double click or tap that closes a dialog is one press, whatever lies under it" {
  set_time_limit(300s)
  device = each(Device.laptop, Device.phone)
  opener = each("Ponds", "How to play")
  tab = open_pond("/?pond=3", device: device)
  perform(tab, [:wait, crest(2, 1)])
  tab.click("Undo")  // Now every button is enabled.

  // A finger doesn't come down twice on the very same spot.
  drift = if device.has_touch_screen { 15.0 } else { 1.0 }
  var closings = 0
  for box in tab.bounding_boxes(
    css("button, .tick:nth-child(4n), [id^=square-0], [id^=square-4]")
  ) {
    (x, y) = middle(box)
    wait(1s)
    if tab.address() != "/?pond=3" { tab.visit("/?pond=3") }
    if tab.count(role(:dialog)) == 0 { tab.click(opener) }
    wait(1s)
    press_at(tab, device, x, y - drift)
    wait(150ms)
    if tab.count(role(:dialog)) == 1 { continue }

    closings += 1
    after_one_press = everything(tab)
    press_at(tab, device, x, y)
    expect (x, y, everything(tab)) == (x, y, after_one_press)
  }

  expect closings > 0
}

// Returns the point that was pressed.
fn close_ponds_over(tab: BrowserTab, device: Device, button: Str) -> (F64, F64) {
  (x, y) = middle(tab.bounding_box(button))
  tab.click("Ponds")
  wait(1s)
  press_at(tab, device, x, y)
  expect tab.count(role(:dialog)) == 0
  (x, y)
}

test "just after a dialog closes, a press elsewhere counts, and so does a key" {
  device = each(Device.laptop, Device.phone)
  tab = open_pond("/?pond=3", device: device)
  (x, y) = close_ponds_over(tab, device, "Turn sound off")
  press_at(tab, device, x, y)
  tab.press_in("Wait a beat", "enter")
  expect beat(tab) == 1 and tab.is_visible("Turn sound off")
  (wait_x, wait_y) = middle(tab.bounding_box("Wait a beat"))
  for _ in 0..2 { press_at(tab, device, wait_x, wait_y) }
  expect beat(tab) == 3
}

test "a press in the same place soon counts again, however many came before" {
  device = each(Device.laptop, Device.phone)
  tab = open_pond("/?pond=3", device: device)
  (x, y) = close_ponds_over(tab, device, "Turn sound off")
  for label in ["Turn sound off", "Turn sound off", "Turn sound on"] {
    wait(240ms)
    press_at(tab, device, x, y)
    expect tab.is_visible(label)
  }
}

test "just after a dialog closes, a click 8 pixels away does nothing, and one 14 away counts" {
  (drift, beats) = each((8.0, 0), (14.0, 1))
  tab = open_pond("/?pond=3", device: :laptop)
  (x, y) = close_ponds_over(tab, :laptop, "Wait a beat")
  wait(150ms)
  press_at(tab, :laptop, x + drift, y)
  expect beat(tab) == beats
}

test "just after a dialog closes, a tap 45 pixels away does nothing, and one 60 away counts" {
  (drift, is_counted) = each((45.0, false), (60.0, true))
  tab = open_pond("/?pond=3", device: :phone)
  tab.tap("Ponds")
  wait(1s)
  (x, y) = middle(tab.bounding_box("Nightly Pond. Par 4"))
  press_at(tab, :phone, x, y)
  wait(150ms)
  press_at(tab, :phone, x + drift, y)  // The timeline is there.
  expect heading(tab)[1] == "Nightly Pond" and (beat(tab) > 0) == is_counted
}
