import test_tabs { css }
import ./helpers { crest, trough }
import ./tab { advice, open_pond, perform, still_first_pond }
import ./water { Move }

with test_tabs

test "a pond earns a half moon over par, and a full one in par" {
  set_time_limit(120s)
  tab = open_pond("/")
  pause = List.filled(4, Move.wait)
  perform(tab, [:wait, :wait, crest(2, 2)] + pause + [trough(2, 2)] + pause + [trough(2, 2)])
  expect advice(tab) == "The moon is whole, in 3 touches. It can be done in 1."
  expect tab.is_visible("Best: 3 touches") and tab.count(css(".half-moon")) == 1
  tab.click("Ponds")
  tab.click("First Ring. Best 3, par 1")
  still_first_pond(tab)
  expect tab.is_visible("Best: 1 touch")

  tab.reload()
  tab.click("Ponds")
  expect tab.is_visible("First Ring. Best 1, par 1") and tab.is_visible("Harvest Moon. Par 7")
  expect tab.count(css(".full-moon")) == 1 and tab.count(css(".dark-moon")) == 15
}

test "scores that an earlier visit saved are shown beside their own ponds" {
  tab = open_pond("/")
  tab.store(:local, "progress", `{"fewest_touches":{"1":1,"3":5,"2027-03-01":6,"2027-02-28":4}}`)
  tab.visit("/")
  expect tab.address() == "/?pond=2"
  tab.click("Ponds")
  expect tab.is_visible("First Ring. Best 1, par 1") and tab.is_visible("The Other Hand. Par 1")
  expect tab.is_visible("Two Rings. Best 5, par 2")
  expect tab.is_visible("Nightly Pond. Best 6, par 4")
}

test "a save that drops a field of the scores keeps a copy of the old text" {
  tab = open_pond("/?pond=3")
  stored = `{"fewest_touches":{"5":9},"level":7}`
  tab.store(:local, "progress", stored)
  tab.visit("/?pond=1")
  still_first_pond(tab)
  expect tab.stored(:local, "progress") == `{"fewest_touches":{"5":9,"1":1}}`
  expect tab.stored(:local, "progress.replaced") == stored
}

test "scores from two tabs are both kept" {
  first = open_pond("/?pond=1")
  second = open_pond("/?pond=2")
  still_first_pond(first)
  perform(second, [:wait, :wait, :wait, :wait, crest(1, 1)])
  first.visit("/")
  expect first.address() == "/?pond=3"
}
