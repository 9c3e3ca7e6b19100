import test_tabs { css, role }
import ./tab { figures, open_pond, wait_beats }

with test_tabs

test "closing the picker leaves the game as it was" {
  tab = open_pond("/?pond=4")
  wait_beats(tab, 1)
  tab.click("Ponds")
  expect tab.count(role(:dialog)) == 1
  tab.press("escape")
  expect tab.count(role(:dialog)) == 0 and figures(tab) == "12 0 3 1"
}

test "on a phone, every name has room between its moon and its par, and all the tiles fit" {
  tab = open_pond("/")
  tab.resize(390, 760)
  tab.click("Ponds")
  moons = tab.bounding_boxes(css(".tile > svg"))
  names = tab.bounding_boxes(css(".tile > span"))
  pars = tab.bounding_boxes(css(".tile > small"))
  expect names.size == 19 and names.any(name => name.height > 1.5 * names[0].height)
  for i, name in names {
    expect name.y - (moons[i].y + moons[i].height) >= 3.0
    expect pars[i].y - (name.y + name.height) >= 3.0
  }

  (tiles, panel) = (tab.bounding_box(css(".beyond")), tab.bounding_box(role(:dialog)))
  expect tiles.y + tiles.height + 24.0 <= panel.y + panel.height  // That's the dialog's padding.
}
