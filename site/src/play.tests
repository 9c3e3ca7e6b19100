import test_tabs { role }
import ./helpers { trough }
import ./tab {
  advice, choose_pond, figures, label_of, open_pond, perform, square, still_first_pond, wait_beats,
}

with test_tabs

test "the first pond is stilled by a trough in the ring, after two beats" {
  tab = open_pond("/")
  expect figures(tab) == "4 0 1 0" and tab.is_visible(role(:img, "The moon is in pieces"))
  expect label_of(tab, 0, 2) == "row 3, column 1: crest going right"
  wait_beats(tab, 2)
  expect label_of(tab, 0, 2) == "row 3, column 1: water"
  expect label_of(tab, 2, 2)
    == "row 3, column 3: crest going up, crest going right, crest going down, crest going left"
  tab.click(square(2, 2))
  expect figures(tab) == "0 1 1 3" and tab.is_visible(role(:img, "The moon is whole"))
}

test "the water doesn't move while the player thinks" {
  tab = open_pond("/")
  test_tabs.wait(5s)
  expect figures(tab) == "4 0 1 0" and label_of(tab, 0, 2) == "row 3, column 1: crest going right"
}

test "the wrong wave doubles the ring, and Undo takes that back" {
  tab = open_pond("/")
  wait_beats(tab, 2)
  tab.click("Crest")
  tab.click(square(2, 2))
  expect figures(tab) == "8 1 1 3"
  expect label_of(tab, 3, 2) == "row 3, column 4: crest of 2 going right"
  tab.click("Undo")
  expect figures(tab) == "4 0 1 2"
}

test "Start over goes back to the first beat, where there's nothing to undo" {
  tab = open_pond("/")
  tab.click(square(1, 1))
  wait_beats(tab, 1)
  expect figures(tab) == "8 1 1 2" and tab.is_enabled("Undo")
  tab.click("Start over")
  expect figures(tab) == "4 0 1 0" and tab.is_disabled("Undo")
}

test "Redo brings back what Start over took, until a different move is made" {
  tab = open_pond("/?pond=3")
  expect tab.is_disabled("Redo")
  perform(tab, [:wait, :wait, trough(1, 3)])
  tab.click("Start over")
  expect figures(tab) == "8 0 2 0"
  tab.click("Redo")
  perform(tab, [:wait, trough(0, 0)])
  expect figures(tab) == "8 0 2 2"

  // The touch is made with its own wave, whichever is chosen now.
  tab.click("Crest")
  tab.click("Redo")
  expect figures(tab) == "4 1 2 3" and tab.is_disabled("Redo")
  tab.click("Undo")
  wait_beats(tab, 1)
  tab.press("y")
  expect figures(tab) == "8 0 2 3" and tab.is_disabled("Redo")
}

test "the page says when the reeds will do the rest, and the moon is whole only once they have" {
  tab = open_pond("/?pond=6")
  perform(tab, [:wait, :wait, :wait, trough(2, 2)])
  expect advice(tab) == "Every ripple that’s left is bound for the reeds. You need only wait."
  expect figures(tab) == "2 1 1 4" and tab.is_visible(role(:img, "The moon is in pieces"))
  wait_beats(tab, 1)
  expect tab.is_visible("Best: 1 touch") and tab.is_visible(role(:img, "The moon is whole"))
}

test "choosing a pond that has just been won starts it afresh, with nothing to redo" {
  tab = open_pond("/")
  still_first_pond(tab)
  choose_pond(tab, "First Ring. Best 1, par 1")
  expect figures(tab) == "4 0 1 0" and tab.is_disabled("Redo")
}
