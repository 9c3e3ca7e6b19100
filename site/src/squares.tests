import test_tabs { role }
import ./tab { beats_of, chosen_wave, figures, label_of, open_pond, square, wait_beats }

with test_tabs

test "touching the bank does nothing, and nor does touching a pond that's still" {
  tab = open_pond("/")
  tab.click(square(0, 0))
  expect figures(tab) == "4 0 1 0"
  wait_beats(tab, 2)
  tab.double_click(square(2, 2))
  expect figures(tab) == "0 1 1 3"
}

test "a tap on a touch screen is one touch" {
  tab = open_pond("/?pond=2", device: :tablet, is_motion_reduced: false)
  tab.tap("Crest")
  tab.tap(square(2, 2))
  expect figures(tab) == "8 1 1 1" and label_of(tab, 2, 3) == "row 4, column 3: crest going down"
}

test "a right click sends the other wave, and leaves the choice as it was" {
  tab = open_pond("/")
  tab.right_click(square(1, 1))
  expect label_of(tab, 1, 0) == "row 1, column 2: crest going up"
  expect tab.attribute("Trough", "aria-pressed") == "true"
}

test "a click with Shift sends the other wave, and leaves the choice as it was" {
  tab = open_pond("/?pond=3")
  wait_beats(tab, 2)
  tab.click(square(1, 3))
  tab.key_down("shift")
  tab.click(square(3, 1))
  tab.key_up("shift")
  expect figures(tab) == "0 2 2 4" and tab.is_visible(role(:img, "The moon is whole"))
  tab.click("Undo")
  expect figures(tab) == "4 1 2 3" and beats_of(tab, ".mark.crest.remembered") == [3]
  expect chosen_wave(tab) == "Trough"
}
