import test_tabs { BrowserTab, css, role, wait }
import ./helpers { crest, trough }
import ./tab {
  Device, advice, beat, chosen_wave, figures, heading, hold, label_of, middle, open_pond, perform,
  press_at, square, state, visit_afresh,
}

with test_tabs

type Position = strayed | taken_back | won

// The keyboard's cursor is left on a square of water.
fn set_up(tab: BrowserTab, position: Position) {
  visit_afresh(tab, if position == :won { "/?pond=1" } else { "/?pond=3" })
  for key in ["space", "space", "up", "down", "enter"] { tab.press(key) }
  if position == :taken_back {
    for key in ["space", "z", "z"] { tab.press(key) }
  }
}

fn screen_after(tab: BrowserTab, position: Position, steps: fn()) -> Text {
  set_up(tab, position)
  steps()
  tab.screen()
}

test "a double click on a control or a square does what one click does" {
  set_time_limit(300s)
  position = each(Position.all)
  tab = open_pond("/")
  set_up(tab, position)
  for target in tab.texts(css(":is(.removal, .controls) button:enabled")) + [square(1, 1)] {
    clicks = if target is "Wait a beat" | "Undo" | "Redo" { 2 } else { 1 }
    expect screen_after(tab, position, () => tab.double_click(target))
      == screen_after(tab, position, () => {
        for _ in 0..clicks { tab.click(target) }
      })
  }
}

test "holding a key does what one press does" {
  set_time_limit(300s)
  position = each(Position.all)
  tab = open_pond("/")
  for key in keys.commands.map(command => Text(command.keys)) + ["enter", "ContextMenu"] {
    presses = if key is "space" | "z" | "y" { 2 } else { 1 }
    expect screen_after(tab, position, () => hold(tab, key)) == screen_after(tab, position, () => {
      for _ in 0..presses { tab.press(key) }
    })
  }
}

test "a double click on Hint, or holding H, asks once and takes nothing back" {
  tab = open_pond("/?pond=3")
  perform(tab, [:wait, :wait, trough(1, 3), trough(2, 2), :wait])
  if each("mouse", "keyboard") == "mouse" { tab.double_click("Hint") } else { hold(tab, "h") }
  expect figures(tab) == "8 2 2 5"
  expect advice(tab) == "The firefly sees no way to par from here, but it does from 2 beats ago."
}

test "holding Enter makes one touch" {
  tab = open_pond("/?pond=2")
  tab.press("down")
  hold(tab, "enter")
  expect figures(tab) == "8 1 1 1" and label_of(tab, 2, 4) == "row 5, column 3: trough going down"
}

// All that a press could change.
fn everything(tab: BrowserTab) -> List<Text?> {
  tab.stored_keys(:local).map(name => tab.stored(:local, name))
    + [tab.address(), tab.screen(), chosen_wave(tab)]
}

// This finds the controls on the page, so one that's added later is tried too.
test "a double click or tap that closes a dialog is one press, whatever lies under it" {
  set_time_limit(300s)
  device = each(Device.laptop, Device.phone)
  opener = each("Ponds", "How to play")
  tab = open_pond("/?pond=3", device: device)
  perform(tab, [:wait, crest(2, 1)])
  tab.click("Undo")  // Now every button is enabled.

  // A finger doesn't come down twice on the very same spot.
  drift = if device.has_touch_screen { 15.0 } else { 1.0 }
  var closings = 0
  for box in tab.bounding_boxes(
    css("button, .tick:nth-child(4n), [id^=square-0], [id^=square-4]")
  ) {
    (x, y) = middle(box)
    wait(1s)
    if tab.address() != "/?pond=3" { tab.visit("/?pond=3") }
    if tab.count(role(:dialog)) == 0 { tab.click(opener) }
    wait(1s)
    press_at(tab, device, x, y - drift)
    wait(150ms)
    if tab.count(role(:dialog)) == 1 { continue }

    closings += 1
    after_one_press = everything(tab)
    press_at(tab, device, x, y)
    expect (x, y, everything(tab)) == (x, y, after_one_press)
  }

  expect closings > 0
}

// Returns the point that was pressed.
fn close_ponds_over(tab: BrowserTab, device: Device, button: Str) -> (F64, F64) {
  (x, y) = middle(tab.bounding_box(button))
  tab.click("Ponds")
  wait(1s)
  press_at(tab, device, x, y)
  expect tab.count(role(:dialog)) == 0
  (x, y)
}

test "just after a dialog closes, a press elsewhere counts, and so does a key" {
  device = each(Device.laptop, Device.phone)
  tab = open_pond("/?pond=3", device: device)
  (x, y) = close_ponds_over(tab, device, "Turn sound off")
  press_at(tab, device, x, y)
  tab.press_in("Wait a beat", "enter")
  expect beat(tab) == 1 and tab.is_visible("Turn sound off")
  (wait_x, wait_y) = middle(tab.bounding_box("Wait a beat"))
  for _ in 0..2 { press_at(tab, device, wait_x, wait_y) }
  expect beat(tab) == 3
}

test "a press in the same place soon counts again, however many came before" {
  device = each(Device.laptop, Device.phone)
  tab = open_pond("/?pond=3", device: device)
  (x, y) = close_ponds_over(tab, device, "Turn sound off")
  for label in ["Turn sound off", "Turn sound off", "Turn sound on"] {
    wait(240ms)
    press_at(tab, device, x, y)
    expect tab.is_visible(label)
  }
}

test "just after a dialog closes, a click 8 pixels away does nothing, and one 14 away counts" {
  (drift, beats) = each((8.0, 0), (14.0, 1))
  tab = open_pond("/?pond=3", device: :laptop)
  (x, y) = close_ponds_over(tab, :laptop, "Wait a beat")
  wait(150ms)
  press_at(tab, :laptop, x + drift, y)
  expect beat(tab) == beats
}

test "just after a dialog closes, a tap 45 pixels away does nothing, and one 60 away counts" {
  (drift, is_counted) = each((45.0, false), (60.0, true))
  tab = open_pond("/?pond=3", device: :phone)
  tab.tap("Ponds")
  wait(1s)
  (x, y) = middle(tab.bounding_box("Nightly Pond. Par 4"))
  press_at(tab, :phone, x, y)
  wait(150ms)
  press_at(tab, :phone, x + drift, y)  // The timeline is there.
  expect heading(tab)[1] == "Nightly Pond" and (beat(tab) > 0) == is_counted
}

test "a double click is one touch, and on a pond's tile it touches no water" {
  tab = open_pond("/")
  tab.click("Ponds")
  tab.double_click("Heron’s Corner. Par 4")
  expect figures(tab) == "14 0 4 0"
  tab.double_click(square(3, 3))
  expect tab.texts(css(".figures dd"))[1] == "1"
}

test "a double click on a pond's tile brings its game back as it was left" {
  set_time_limit(120s)
  (width, height) = each((1280, 800), (1366, 650))
  tab = open_pond("/?pond=15")
  tab.resize(width, height)
  perform(tab, [:wait, trough(1, 0), :wait])
  tab.visit("/?pond=3")
  tab.click("Ponds")
  tab.hover("Harvest Moon. Par 7")
  for pause in [150ms, 0s] {
    tab.pointer_down()
    tab.pointer_up()
    wait(pause)
  }

  expect state(tab) == "18 1 7 3, Beat 3 of 13"
  tab.reload()
  expect state(tab) == "18 1 7 3, Beat 3 of 13"
  wait(1s)
  tab.double_click("Wait a beat")
  expect beat(tab) == 5
}

test "a double tap on a pond's tile opens it at beat 0, and a later tap on the timeline counts" {
  set_time_limit(120s)
  (tile, above_middle) =
    each(("Nightly Pond. Par 4", 0.0), ("A new deep pond", 0.0), ("A new deep pond", 8.0))
  tab = open_pond("/?pond=3", device: :phone)
  tab.tap("Ponds")
  wait(1s)
  (x, y) = middle(tab.bounding_box(tile))
  press_at(tab, :phone, x, y - above_middle)
  wait(150ms)
  press_at(tab, :phone, x, y - above_middle)
  expect tab.address() != "/?pond=3" and state(tab).ends_with("Beat 0 of 12")
  expect tab.stored_keys(:local).is_empty()
  wait(1s)
  tab.tap("Timeline")
  expect beat(tab) == 6
}
