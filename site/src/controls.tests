import test_tabs { BrowserTab, css, role }
import ./helpers { crest, trough }
import ./tab {
  advice, beats_of, choose_pond, figures, open_pond, perform, square, still_first_pond, wait_beats,
}

with test_tabs

test "the first pond talks a newcomer through it, and through a mistake" {
  tab = open_pond("/")
  expect advice(tab).contains("Wait two beats")
  wait_beats(tab, 1)
  expect advice(tab)
    == "Wait 1 beat, then touch the firefly’s square (row 3, column 3) with a trough."
  perform(tab, [crest(1, 1)])
  expect advice(tab) == "The firefly sees no way to par from here, but it does from 1 beat ago."
  tab.click("Go back")
  wait_beats(tab, 1)
  expect advice(tab) == "Now touch the firefly’s square (row 3, column 3) with a trough."
  perform(tab, [trough(2, 2)])
  expect figures(tab) == "0 1 1 3" and tab.is_disabled("Hint")
}

test "a hint counts down, and goes once its beat has passed" {
  tab = open_pond("/?pond=3")
  lesson = advice(tab)
  tab.click("Hint")
  expect advice(tab)
    == "Wait 2 beats, then touch the firefly’s square (row 4, column 2) with a trough."
  wait_beats(tab, 2)
  expect advice(tab) == "Now touch the firefly’s square (row 4, column 2) with a trough."
  wait_beats(tab, 1)
  expect advice(tab) == lesson
}

test "a hint takes nothing back until it's asked to" {
  tab = open_pond("/?pond=3")
  perform(tab, [:wait, :wait, trough(1, 3), trough(2, 2), :wait])
  tab.click("Hint")
  expect advice(tab) == "The firefly sees no way to par from here, but it does from 2 beats ago."
  expect figures(tab) == "8 2 2 5"
  tab.click("Go back")
  expect figures(tab) == "4 1 2 3"
  expect advice(tab) == "Now touch the firefly’s square (row 2, column 4) with a crest."
}

test "a hint doesn't outlive the position that it was for" {
  tab = open_pond("/?pond=3")
  perform(tab, [trough(2, 2)])
  tab.click("Hint")
  expect tab.is_visible("Go back")
  tab.click("Undo")
  expect not tab.is_visible("Go back") and not advice(tab).contains("firefly")
  tab.click("Hint")
  tab.click("Ponds")
  tab.click("Midnight. Par 6")
  expect advice(tab) == "Before each touch, ask where its spare ripples will go."
}

test "the count of touches is marked only once it's over par" {
  tab = open_pond("/")
  perform(tab, [trough(1, 1)])
  expect tab.count(css(".over")) == 0
  perform(tab, [trough(3, 3)])
  expect tab.texts(css(".over")) == ["2"]
}

test "Redo brings back what Start over took, until a different move is made" {
  tab = open_pond("/?pond=3")
  expect tab.is_disabled("Redo")
  perform(tab, [:wait, :wait, trough(1, 3)])
  tab.click("Start over")
  expect figures(tab) == "8 0 2 0"
  tab.click("Redo")
  perform(tab, [:wait, trough(0, 0)])
  expect figures(tab) == "8 0 2 2"

  // The touch is made with its own wave, whichever is chosen now.
  tab.click("Crest")
  tab.click("Redo")
  expect figures(tab) == "4 1 2 3" and tab.is_disabled("Redo")
  tab.click("Undo")
  wait_beats(tab, 1)
  tab.press("y")
  expect figures(tab) == "8 0 2 3" and tab.is_disabled("Redo")
}

test "Redo brings back what a hint took, and the hint goes once its beat has passed" {
  tab = open_pond("/?pond=5")
  lesson = advice(tab)
  wait_beats(tab, 2)
  tab.click("Hint")
  tab.click("Go back")
  expect figures(tab) == "12 0 3 1"
  expect advice(tab) == "Now touch the firefly’s square (row 5, column 4) with a crest."
  tab.click("Redo")
  expect figures(tab) == "12 0 3 2" and advice(tab) == lesson
}

test "a hint counts down through a wait that's redone" {
  tab = open_pond("/?pond=3")
  wait_beats(tab, 2)
  for key in ["r", "h", "y"] { tab.press(key) }
  expect advice(tab)
    == "Wait 1 beat, then touch the firefly’s square (row 4, column 2) with a trough."
}

test "choosing a pond that has just been won starts it afresh, with nothing to redo" {
  tab = open_pond("/")
  still_first_pond(tab)
  choose_pond(tab, "First Ring. Best 1, par 1")
  expect figures(tab) == "4 0 1 0" and tab.is_disabled("Redo")
}

fn chosen_wave(tab: BrowserTab) -> Text { tab.texts(css("[aria-pressed=true]")).join("") }

test "Next pond changes the title and keeps the chosen wave, and a reload chooses Trough" {
  tab = open_pond("/?pond=2")
  expect tab.title() == "The Other Hand · Mend the Moon’s Reflection"
  tab.click("Crest")
  wait_beats(tab, 4)
  tab.click(square(1, 1))
  expect figures(tab) == "0 1 1 5"
  tab.click("Next pond")
  expect figures(tab) == "8 0 2 0" and tab.title() == "Two Rings · Mend the Moon’s Reflection"
  expect chosen_wave(tab) == "Crest"
  tab.reload()
  expect chosen_wave(tab) == "Trough"
}

test "a click with Shift sends the other wave, and leaves the choice as it was" {
  tab = open_pond("/?pond=3")
  wait_beats(tab, 2)
  tab.click(square(1, 3))
  tab.key_down("shift")
  tab.click(square(3, 1))
  tab.key_up("shift")
  expect figures(tab) == "0 2 2 4" and tab.is_visible(role(:img, "The moon is whole"))
  tab.click("Undo")
  expect figures(tab) == "4 1 2 3" and beats_of(tab, ".mark.crest.remembered") == [3]
  expect chosen_wave(tab) == "Trough"
}

test "a hint outlasts choosing the open pond, but not a reload" {
  tab = open_pond("/?pond=3")
  tab.click("Hint")
  wait_beats(tab, 1)
  hint = "Wait 1 beat, then touch the firefly’s square (row 4, column 2) with a trough."
  expect advice(tab) == hint
  choose_pond(tab, "Two Rings. Par 2")
  expect figures(tab) == "8 0 2 1" and advice(tab) == hint
  tab.reload()
  expect figures(tab) == "8 0 2 1"
  expect advice(tab)
    == "Every touch takes a beat, so the other ripples move on. If a ring slips by, undo."
}
