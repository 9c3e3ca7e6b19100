import test_tabs { css }
import ./helpers { trough }
import ./tab { chosen_wave, figures, open_pond, perform, square, wait_beats }

with test_tabs

test "the count of touches is marked only once it's over par" {
  tab = open_pond("/")
  perform(tab, [trough(1, 1)])
  expect tab.count(css(".over")) == 0
  perform(tab, [trough(3, 3)])
  expect tab.texts(css(".over")) == ["2"]
}

test "Next pond changes the title and keeps the chosen wave, and a reload chooses Trough" {
  tab = open_pond("/?pond=2")
  expect tab.title() == "The Other Hand · Mend the Moon’s Reflection"
  tab.click("Crest")
  wait_beats(tab, 4)
  tab.click(square(1, 1))
  expect figures(tab) == "0 1 1 5"
  tab.click("Next pond")
  expect figures(tab) == "8 0 2 0" and tab.title() == "Two Rings · Mend the Moon’s Reflection"
  expect chosen_wave(tab) == "Crest"
  tab.reload()
  expect chosen_wave(tab) == "Trough"
}
