import test_tabs { BrowserTab, wait }
import ./helpers { crest, trough }
import ./tab { advice, figures, heading, label_of, open_pond, perform, still_first_pond }

with test_tabs

// The page runs as JavaScript, unlike the tests in place.tests, so it has to keep its ponds too.
test "moves that once stilled a shared pond still do, and the score is saved under its address" {
  set_time_limit(120s)
  tab = open_pond("/?pond=deep-4127")
  perform(tab, [:wait, :wait, trough(3, 4), :wait, crest(3, 3)])
  perform(tab, [:wait, :wait, trough(6, 1), trough(4, 2)])
  expect figures(tab) == "0 4 4 9"

  tab.visit("/?pond=2027-01-08")
  perform(tab, [:wait, :wait, crest(5, 5), :wait, trough(5, 6), :wait, trough(2, 0)])
  perform(tab, [:wait, crest(6, 2), :wait, :wait, :wait])
  expect figures(tab) == "0 4 4 12"
  expect tab.stored(:local, "progress") == `{"fewest_touches":{"deep-4127":4,"2027-01-08":4}}`
}

fn pick_nightly_pond(tab: BrowserTab) {
  tab.click("Ponds")
  tab.click("Nightly Pond. Par 4")
}

test "the nightly pond is named for today" {
  tab = open_pond("/")
  pick_nightly_pond(tab)
  expect heading(tab) == ["{time.date(Clock.now())}", "Nightly Pond"]
}

// The tests' clock starts on 1 March 2027, just after 09:00 UTC.
test "the nightly pond is still yesterday's for a player who's behind UTC" {
  tab = open_pond("/", zone: "Pacific/Honolulu")
  pick_nightly_pond(tab)
  expect tab.address() == "/?pond=2027-02-28" and heading(tab) == ["2027-02-28", "Nightly Pond"]
}

test "the nightly pond changes at the player's own midnight, but not under a game in progress" {
  set_time_limit(120s)
  tab = open_pond("/", zone: "Pacific/Kiritimati", after: 59m + 30s)  // It's 23:59:30 there.
  pick_nightly_pond(tab)
  tab.click("Wait a beat")
  before = figures(tab)
  wait(40s)
  expect tab.address() == "/?pond=2027-03-01" and figures(tab) == before
  pick_nightly_pond(tab)
  expect tab.address() == "/?pond=2027-03-02" and heading(tab) == ["2027-03-02", "Nightly Pond"]
}

test "a player whose language has another calendar gets the same pond as everyone else" {
  tab = open_pond("/", zone: "Asia/Bangkok", language: each("th-TH", "fa-IR"))
  pick_nightly_pond(tab)
  expect tab.address() == "/?pond=2027-03-01"
}

test "once the garden is finished, a visit opens the player's own nightly pond" {
  tab = open_pond("/", zone: "Pacific/Honolulu")
  bests = List.filled_by(15, index => "\"{index + 1}\":9").join(",")
  tab.store(:local, "progress", "\{\"fewest_touches\":\{{bests}\}\}")
  tab.visit("/")
  expect tab.address() == "/?pond=2027-02-28"
}

test "a shared night is the same pond in any time zone" {
  tab = open_pond("/", zone: each("Pacific/Honolulu", "Pacific/Kiritimati"))
  tab.visit("/?pond=2027-01-08")
  expect heading(tab) == ["2027-01-08", "Nightly Pond"] and figures(tab) == "12 0 4 0"
  expect label_of(tab, 6, 5) == "row 6, column 7: trough going right, trough going left"
}

test "each new wild pond has an address of its own" {
  tab = open_pond("/")
  var addresses = Set<Text>()
  for _ in 0..3 {
    tab.click("Ponds")
    tab.click("A new deep pond")
    addresses.add(tab.address())
  }

  expect addresses.size == 3
}

test "a wild pond's address gives the same pond again, and its way stills it" {
  tab = open_pond("/")
  tab.click("Ponds")
  tab.click("A new shallow pond")
  place = Place.parse(tab.address().strip_prefix("/?pond=") else "") else panic("no such address")
  expect place is :wild(:shallow, _)
  tab.reload()
  perform(tab, place.pond().way)
  expect advice(tab) == "The moon is whole, in 3 touches. It can’t be done in fewer."
}

test "a stilled pond leads to the next, and a later visit carries on from there" {
  tab = open_pond("/")
  still_first_pond(tab)
  expect advice(tab) == "The moon is whole, in 1 touch. It can’t be done in fewer."
  expect heading(tab) == ["Pond 1 of 15", "First Ring"]
  tab.click("Next pond")
  expect heading(tab) == ["Pond 2 of 15", "The Other Hand"] and figures(tab) == "4 0 1 0"
  tab.back()
  expect heading(tab) == ["Pond 1 of 15", "First Ring"] and figures(tab) == "4 0 1 0"
  tab.visit("/")
  expect tab.address() == "/?pond=2"
}

test "the garden's last pond leads out to the wild" {
  set_time_limit(120s)
  tab = open_pond("/?pond=15")
  perform(tab, Place.garden(15).pond().way)
  expect figures(tab) == "0 7 7 16" and advice(tab).contains("The garden ends here")
  tab.click("Next pond")
  expect heading(tab)[1] == "A Deep Pond"
}

test "a mistyped address and damaged scores both lead to the first pond" {
  tab = open_pond("/?pond=3")
  tab.store(:local, "progress", "not what was saved")
  tab.visit("/?pond=99")
  expect tab.address() == "/?pond=1" and figures(tab) == "4 0 1 0"
}
