import test_tabs { css, role }
import time
import ./helpers { crest, trough }
import ./tab { advice, figures, heading, open_pond, perform, still_first_pond, wait_beats }
import ./water { Move }

with test_tabs

test "a stilled pond leads to the next, and a later visit carries on from there" {
  tab = open_pond("/")
  still_first_pond(tab)
  expect advice(tab) == "The moon is whole, in 1 touch. It can’t be done in fewer."
  expect heading(tab) == ["Pond 1 of 15", "First Ring"]
  tab.click("Next pond")
  expect heading(tab) == ["Pond 2 of 15", "The Other Hand"] and figures(tab) == "4 0 1 0"
  tab.back()
  expect heading(tab) == ["Pond 1 of 15", "First Ring"] and figures(tab) == "4 0 1 0"
  tab.visit("/")
  expect tab.address() == "/?pond=2"
}

test "a pond earns a half moon over par, and a full one in par" {
  set_time_limit(120s)
  tab = open_pond("/")
  pause = List.filled(4, Move.wait)
  perform(tab, [:wait, :wait, crest(2, 2)] + pause + [trough(2, 2)] + pause + [trough(2, 2)])
  expect advice(tab) == "The moon is whole, in 3 touches. It can be done in 1."
  expect tab.is_visible("Best: 3 touches") and tab.count(css(".half-moon")) == 1
  tab.click("Ponds")
  tab.click("First Ring. Best 3, par 1")
  still_first_pond(tab)
  expect tab.is_visible("Best: 1 touch")

  tab.reload()
  tab.click("Ponds")
  expect tab.is_visible("First Ring. Best 1, par 1") and tab.is_visible("Harvest Moon. Par 7")
  expect tab.count(css(".full-moon")) == 1 and tab.count(css(".dark-moon")) == 15
}

test "closing the picker leaves the game as it was" {
  tab = open_pond("/?pond=4")
  wait_beats(tab, 1)
  tab.click("Ponds")
  expect tab.count(role(:dialog)) == 1
  tab.press("escape")
  expect tab.count(role(:dialog)) == 0 and figures(tab) == "12 0 3 1"
}

test "the page says when the reeds will do the rest, and the moon is whole only once they have" {
  tab = open_pond("/?pond=6")
  perform(tab, [:wait, :wait, :wait, trough(2, 2)])
  expect advice(tab) == "Every ripple that’s left is bound for the reeds. You need only wait."
  expect figures(tab) == "2 1 1 4" and tab.is_visible(role(:img, "The moon is in pieces"))
  wait_beats(tab, 1)
  expect tab.is_visible("Best: 1 touch") and tab.is_visible(role(:img, "The moon is whole"))
}

test "a wild pond's address gives the same pond again, and its way stills it" {
  tab = open_pond("/")
  tab.click("Ponds")
  tab.click("A new shallow pond")
  place = Place.parse(tab.address().strip_prefix("/?pond=") else "") else panic("no such address")
  expect place is :wild(:shallow, _)
  tab.reload()
  perform(tab, place.pond().way)
  expect advice(tab) == "The moon is whole, in 3 touches. It can’t be done in fewer."
}

test "the nightly pond is named for today" {
  tab = open_pond("/")
  tab.click("Ponds")
  tab.click("Nightly Pond. Par 4")
  expect heading(tab) == ["{time.date(Clock.now())}", "Nightly Pond"]
}

test "a mistyped address and damaged scores both lead to the first pond" {
  tab = open_pond("/?pond=3")
  tab.store(:local, "progress", "not what was saved")
  tab.visit("/?pond=99")
  expect tab.address() == "/?pond=1" and figures(tab) == "4 0 1 0"
}

test "a save that drops a field of the scores keeps a copy of the old text" {
  tab = open_pond("/?pond=3")
  stored = `{"fewest_touches":{"5":9},"level":7}`
  tab.store(:local, "progress", stored)
  tab.visit("/?pond=1")
  still_first_pond(tab)
  expect tab.stored(:local, "progress") == `{"fewest_touches":{"5":9,"1":1}}`
  expect tab.stored(:local, "progress.replaced") == stored
}

test "scores from two tabs are both kept" {
  first = open_pond("/?pond=1")
  second = open_pond("/?pond=2")
  still_first_pond(first)
  perform(second, [:wait, :wait, :wait, :wait, crest(1, 1)])
  first.visit("/")
  expect first.address() == "/?pond=3"
}

test "the garden's last pond leads out to the wild" {
  set_time_limit(120s)
  tab = open_pond("/?pond=15")
  perform(tab, Place.garden(15).pond().way)
  expect figures(tab) == "0 7 7 16" and advice(tab).contains("The garden ends here")
  tab.click("Next pond")
  expect heading(tab)[1] == "A Deep Pond"
}

test "on a phone, every name has room between its moon and its par, and all the tiles fit" {
  tab = open_pond("/")
  tab.resize(390, 760)
  tab.click("Ponds")
  moons = tab.bounding_boxes(css(".tile > svg"))
  names = tab.bounding_boxes(css(".tile > span"))
  pars = tab.bounding_boxes(css(".tile > small"))
  expect names.size == 19 and names.any(name => name.height > 1.5 * names[0].height)
  for i, name in names {
    expect name.y - (moons[i].y + moons[i].height) >= 3.0
    expect pars[i].y - (name.y + name.height) >= 3.0
  }

  (tiles, panel) = (tab.bounding_box(css(".beyond")), tab.bounding_box(role(:dialog)))
  expect tiles.y + tiles.height + 24.0 <= panel.y + panel.height  // That's the dialog's padding.
}
