import test_tabs { css, role, wait }
import ./tab { figures, label_of, open_pond, square, wait_beats }

with test_tabs

test "the first pond is stilled by a trough in the ring, after two beats" {
  tab = open_pond("/")
  expect figures(tab) == "4 0 1 0" and tab.is_visible(role(:img, "The moon is in pieces"))
  expect label_of(tab, 0, 2) == "row 3, column 1: crest going right"
  wait_beats(tab, 2)
  expect label_of(tab, 0, 2) == "row 3, column 1: water"
  expect label_of(tab, 2, 2)
    == "row 3, column 3: crest going up, crest going right, crest going down, crest going left"
  tab.click(square(2, 2))
  expect figures(tab) == "0 1 1 3" and tab.is_visible(role(:img, "The moon is whole"))
}

test "the water doesn't move while the player thinks" {
  tab = open_pond("/")
  wait(5s)
  expect figures(tab) == "4 0 1 0" and label_of(tab, 0, 2) == "row 3, column 1: crest going right"
}

test "the wrong wave doubles the ring, and Undo takes that back" {
  tab = open_pond("/")
  wait_beats(tab, 2)
  tab.click("Crest")
  tab.click(square(2, 2))
  expect figures(tab) == "8 1 1 3"
  expect label_of(tab, 3, 2) == "row 3, column 4: crest of 2 going right"
  tab.click("Undo")
  expect figures(tab) == "4 0 1 2"
}

test "a right click sends the other wave, and leaves the choice as it was" {
  tab = open_pond("/")
  tab.right_click(square(1, 1))
  expect label_of(tab, 1, 0) == "row 1, column 2: crest going up"
  expect tab.attribute("Trough", "aria-pressed") == "true"
}

test "touching the bank does nothing, and nor does touching a pond that's still" {
  tab = open_pond("/")
  tab.click(square(0, 0))
  expect figures(tab) == "4 0 1 0"
  wait_beats(tab, 2)
  tab.double_click(square(2, 2))
  expect figures(tab) == "0 1 1 3"
}

test "Start over goes back to the first beat, where there's nothing to undo" {
  tab = open_pond("/")
  tab.click(square(1, 1))
  wait_beats(tab, 1)
  expect figures(tab) == "8 1 1 2" and tab.is_enabled("Undo")
  tab.click("Start over")
  expect figures(tab) == "4 0 1 0" and tab.is_disabled("Undo")
}

test "the help lists the keys, and leaves the game as it was" {
  tab = open_pond("/")
  wait_beats(tab, 1)
  tab.click("How to play")
  expect tab.is_visible("Swap crest and trough")
  tab.click("Close")
  expect not tab.is_visible("Swap crest and trough") and figures(tab) == "4 0 1 1"
}

test "the help explains the timeline, Redo, Remove touch and the arrowheads, and fits a phone" {
  tab = open_pond("/")
  tab.resize(390, 760)
  tab.click("How to play")
  for words in [
    "along the timeline",
    "Redo makes",
    "Remove touch (Delete or Backspace)",
    "bound for the reeds",
  ] {
    expect tab.has_text(css(".rules"), words)
  }

  (rules, panel) = (tab.bounding_box(css(".rules")), tab.bounding_box(role(:dialog)))
  expect rules.y + rules.height + 24.0 <= panel.y + panel.height  // That's the dialog's padding.
  expect not tab.overflows_horizontally(role(:dialog))
}

test "sound stays off once it's been turned off" {
  tab = open_pond("/")
  tab.click("Turn sound off")
  tab.reload()
  expect tab.is_visible("Turn sound on")
}

test "the whole pond and every button fit the window" {
  set_time_limit(120s)
  tab = open_pond("/")
  for (width, height) in [(360, 640), (390, 800), (844, 390), (820, 1100), (1280, 720)] {
    tab.resize(width, height)
    expect not tab.overflows_horizontally(css("html"))
    for box in tab.bounding_boxes(css(".squares, .timeline, button")) {
      expect box.x >= 0.0 and box.x + box.width <= F64(width)
      expect box.y >= 0.0 and box.y + box.height <= F64(height)
    }
  }
}

test "a tap on a touch screen is one touch" {
  tab = open_pond("/?pond=2", device: :tablet, is_motion_reduced: false)
  tab.tap("Crest")
  tab.tap(square(2, 2))
  expect figures(tab) == "8 1 1 1" and label_of(tab, 2, 3) == "row 4, column 3: crest going down"
}

test "random clicks and keys never break the page" {
  set_time_limit(180s)
  open_pond("/?pond=7").run_random_steps(80)
}
