import test_tabs
import ./helpers { crest, trough }
import ./tab { advice, choose_pond, figures, open_pond, perform, wait_beats }

with test_tabs

test "the first pond talks a newcomer through it, and through a mistake" {
  tab = open_pond("/")
  expect advice(tab).contains("Wait two beats")
  wait_beats(tab, 1)
  expect advice(tab)
    == "Wait 1 beat, then touch the firefly’s square (row 3, column 3) with a trough."
  perform(tab, [crest(1, 1)])
  expect advice(tab) == "The firefly sees no way to par from here, but it does from 1 beat ago."
  tab.click("Go back")
  wait_beats(tab, 1)
  expect advice(tab) == "Now touch the firefly’s square (row 3, column 3) with a trough."
  perform(tab, [trough(2, 2)])
  expect figures(tab) == "0 1 1 3" and tab.is_disabled("Hint")
}

test "a hint counts down, and goes once its beat has passed" {
  tab = open_pond("/?pond=3")
  lesson = advice(tab)
  tab.click("Hint")
  expect advice(tab)
    == "Wait 2 beats, then touch the firefly’s square (row 4, column 2) with a trough."
  wait_beats(tab, 2)
  expect advice(tab) == "Now touch the firefly’s square (row 4, column 2) with a trough."
  wait_beats(tab, 1)
  expect advice(tab) == lesson
}

test "a hint counts down through a wait that's redone" {
  tab = open_pond("/?pond=3")
  wait_beats(tab, 2)
  for key in ["r", "h", "y"] { tab.press(key) }
  expect advice(tab)
    == "Wait 1 beat, then touch the firefly’s square (row 4, column 2) with a trough."
}

test "a hint takes nothing back until it's asked to" {
  tab = open_pond("/?pond=3")
  perform(tab, [:wait, :wait, trough(1, 3), trough(2, 2), :wait])
  tab.click("Hint")
  expect advice(tab) == "The firefly sees no way to par from here, but it does from 2 beats ago."
  expect figures(tab) == "8 2 2 5"
  tab.click("Go back")
  expect figures(tab) == "4 1 2 3"
  expect advice(tab) == "Now touch the firefly’s square (row 2, column 4) with a crest."
}

test "a hint doesn't outlive the position that it was for" {
  tab = open_pond("/?pond=3")
  perform(tab, [trough(2, 2)])
  tab.click("Hint")
  expect tab.is_visible("Go back")
  tab.click("Undo")
  expect not tab.is_visible("Go back") and not advice(tab).contains("firefly")
  tab.click("Hint")
  tab.click("Ponds")
  tab.click("Midnight. Par 6")
  expect advice(tab) == "Before each touch, ask where its spare ripples will go."
}

test "a hint outlasts choosing the open pond, but not a reload" {
  tab = open_pond("/?pond=3")
  tab.click("Hint")
  wait_beats(tab, 1)
  countdown = "Wait 1 beat, then touch the firefly’s square (row 4, column 2) with a trough."
  expect advice(tab) == countdown
  choose_pond(tab, "Two Rings. Par 2")
  expect figures(tab) == "8 0 2 1" and advice(tab) == countdown
  tab.reload()
  expect figures(tab) == "8 0 2 1"
  expect advice(tab)
    == "Every touch takes a beat, so the other ripples move on. If a ring slips by, undo."
}

test "Redo brings back what a hint took, and the hint goes once its beat has passed" {
  tab = open_pond("/?pond=5")
  lesson = advice(tab)
  wait_beats(tab, 2)
  tab.click("Hint")
  tab.click("Go back")
  expect figures(tab) == "12 0 3 1"
  expect advice(tab) == "Now touch the firefly’s square (row 5, column 4) with a crest."
  tab.click("Redo")
  expect figures(tab) == "12 0 3 2" and advice(tab) == lesson
}
