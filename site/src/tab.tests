// Helpers for the page tests.
import test_tabs { BoundingBox, BrowserTab, css, open_blank_tab, role, wait }
import ./helpers { trough }
import ./water { Move }

// With no size, the window is 1280 by 800.
pub table Device | has_touch_screen: Bool | size: (Int, Int)? {
  desktop        | false                  | none
  laptop         | false                  | (1366, 650)
  tablet         | true                   | none
  phone          | true                   | (390, 760)
}

// Every frame is really painted, so the tests ask for few, and for no needless motion.
pub fn open_pond(
  address: Str,
  device: Device = :desktop,
  is_motion_reduced: Bool = true,
  zone: Str? = none,
  language: Str? = none,
  after: Duration = 0s,
) -> BrowserTab {
  tab = open_blank_tab()
  tab.set_frame_rate(5)
  tab.set_reduced_motion(is_motion_reduced)
  if device.has_touch_screen { tab.add_touch_screen() }
  if device.size is some((width, height)) { tab.resize(width, height) }
  if zone is some(name) { tab.set_time_zone(name) }
  if language is some(name) { tab.set_language(name) }
  wait(after)
  tab.visit(address)
  tab
}

// Opens a pond at beat 0 with an empty line, whatever game was left there.
pub fn visit_afresh(tab: BrowserTab, address: Str) {
  for name in tab.stored_keys(:local) {
    if name.starts_with("game/") { tab.store(:local, name, none) }
  }

  tab.visit(address)
}

pub fn choose_pond(tab: BrowserTab, tile: Str) {
  tab.click("Ponds")
  tab.click(tile)
}

pub fn square(x: Int, y: Int) -> Text { css("#square-{x}-{y}") }

pub fn label_of(tab: BrowserTab, x: Int, y: Int) -> Text {
  tab.attribute(square(x, y), "aria-label") else panic("a square has no label")
}

// The ripples, the touches, the par and the beat.
pub fn figures(tab: BrowserTab) -> Text { tab.texts(css(".figures dd")).join(" ") }

pub fn beat(tab: BrowserTab) -> Int {
  tab.texts(css(".figures dd"))[3].to_int() else panic("the beat isn't a number")
}

pub fn wait_beats(tab: BrowserTab, count: Int) {
  for _ in 0..count { tab.click("Wait a beat") }
}

pub fn middle(box: BoundingBox) -> (F64, F64) {
  (box.x + box.width / 2.0, box.y + box.height / 2.0)
}

// Clicks or taps a point of the window, whatever is there.
pub fn press_at(tab: BrowserTab, device: Device, x: F64, y: F64) {
  top = if tab.count(role(:dialog)) == 1 { role(:dialog) } else { css("html") }
  box = tab.bounding_box(top)
  if device.has_touch_screen {
    tab.finger_down(top, x - box.x, y - box.y)
    tab.finger_up()
  } else {
    tab.point_at(top, x - box.x, y - box.y)
    tab.pointer_down()
    tab.pointer_up()
  }
}

// Holds a key for long enough that it repeats once.
pub fn hold(tab: BrowserTab, key: Str) {
  tab.key_down(key)
  tab.key_repeat(key)
  tab.key_up(key)
}

pub fn heading(tab: BrowserTab) -> List<Text> { tab.texts(css(".heading > *")) }

pub fn advice(tab: BrowserTab) -> Text { tab.texts(css(".advice")).join("") }

pub fn chosen_wave(tab: BrowserTab) -> Text { tab.texts(css("[aria-pressed=true]")).join("") }

pub fn perform(tab: BrowserTab, moves: [Move]) {
  for move in moves {
    match move {
      :wait => tab.click("Wait a beat")
      :touch(touch) => {
        tab.click(if touch.wave == :crest { "Crest" } else { "Trough" })
        tab.click(square(touch.square.x, touch.square.y))
      }
    }
  }
}

pub fn still_first_pond(tab: BrowserTab) { perform(tab, [:wait, :wait, trough(2, 2)]) }

fn number(tab: BrowserTab, attribute: Str) -> Int {
  tab.attribute("Timeline", attribute)?.to_int() else panic("{attribute} isn't a number")
}

// The figures, and then what a screen reader says, which must also be what the timeline shows.
pub fn state(tab: BrowserTab) -> Text {
  spoken = tab.attribute("Timeline", "aria-valuetext") else ""
  expect spoken == "Beat {number(tab, "aria-valuenow")} of {number(tab, "aria-valuemax")}"
  expect tab.is_visible(spoken)
  "{figures(tab)}, {spoken}"
}

pub fn x_of(tab: BrowserTab, beat: Int) -> F64 {
  tab.bounding_box("Timeline").width * F64(beat) / F64(number(tab, "aria-valuemax"))
}

pub fn choose(tab: BrowserTab, beat: Int) {
  tab.point_at("Timeline", x_of(tab, beat), 30.0)
  tab.pointer_down()
  tab.pointer_up()
}

// The beats that these elements are drawn at.
pub fn beats_of(tab: BrowserTab, selector: Str) -> List<Int> {
  if tab.count(css(selector)) == 0 { return [] }
  left = tab.bounding_box("Timeline").x
  tab.bounding_boxes(css(selector)).map(box => {
    ((box.x + box.width / 2.0 - left) / x_of(tab, 1)).round().to_int() else panic("no width")
  })
}
