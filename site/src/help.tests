import test_tabs { css, role }
import ./tab { figures, open_pond, wait_beats }

with test_tabs

test "the help lists the keys, and leaves the game as it was" {
  tab = open_pond("/")
  wait_beats(tab, 1)
  tab.click("How to play")
  expect tab.is_visible("Swap crest and trough")
  tab.click("Close")
  expect not tab.is_visible("Swap crest and trough") and figures(tab) == "4 0 1 1"
}

test "the help explains the timeline, Redo, Remove touch and the arrowheads, and fits a phone" {
  tab = open_pond("/")
  tab.resize(390, 760)
  tab.click("How to play")
  for words in [
    "along the timeline",
    "Redo makes",
    "Remove touch (Delete or Backspace)",
    "bound for the reeds",
  ] {
    expect tab.has_text(css(".rules"), words)
  }

  (rules, panel) = (tab.bounding_box(css(".rules")), tab.bounding_box(role(:dialog)))
  expect rules.y + rules.height + 24.0 <= panel.y + panel.height  // That's the dialog's padding.
  expect not tab.overflows_horizontally(role(:dialog))
}
