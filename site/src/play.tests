import test_tabs
import ./helpers { crest, trough }
import ./tab { open_pond, perform, score }

with test_tabs

// The page runs as JavaScript, unlike the tests in place.tests, so it has to keep its ponds too.
test "moves that once stilled a shared pond still do, and the score is saved under its address" {
  set_time_limit(120s)
  tab = open_pond("/?pond=deep-4127")
  perform(tab, [:wait, :wait, trough(3, 4), :wait, crest(3, 3)])
  perform(tab, [:wait, :wait, trough(6, 1), trough(4, 2)])
  expect score(tab) == "0 4 4 9"

  tab.visit("/?pond=2027-01-08")
  perform(tab, [:wait, :wait, crest(5, 5), :wait, trough(5, 6), :wait, trough(2, 0)])
  perform(tab, [:wait, crest(6, 2), :wait, :wait, :wait])
  expect score(tab) == "0 4 4 12"
  expect tab.stored(:local, "progress") == `{"fewest_touches":{"deep-4127":4,"2027-01-08":4}}`
}

test "scores that an earlier visit saved are shown beside their own ponds" {
  tab = open_pond("/")
  tab.store(:local, "progress", `{"fewest_touches":{"1":1,"3":5,"2027-03-01":6,"2027-02-28":4}}`)
  tab.visit("/")
  expect tab.address() == "/?pond=2"
  tab.click("Ponds")
  expect tab.is_visible("First Ring. Best 1, par 1") and tab.is_visible("The Other Hand. Par 1")
  expect tab.is_visible("Two Rings. Best 5, par 2")
  expect tab.is_visible("Nightly Pond. Best 6, par 4")
}
