import test_tabs { BrowserTab, css, role }
import ./helpers { crest, trough }
import ./tab { advice, choose_pond, figures, heading, label_of, open_pond, perform, wait_beats }

with test_tabs

// The page runs as JavaScript, unlike the tests in place.tests, so it has to keep its ponds too.
test "moves that once stilled a shared pond still do, and the score is saved under its address" {
  set_time_limit(120s)
  tab = open_pond("/?pond=deep-4127")
  perform(tab, [:wait, :wait, trough(3, 4), :wait, crest(3, 3)])
  perform(tab, [:wait, :wait, trough(6, 1), trough(4, 2)])
  expect figures(tab) == "0 4 4 9"

  tab.visit("/?pond=2027-01-08")
  perform(tab, [:wait, :wait, crest(5, 5), :wait, trough(5, 6), :wait, trough(2, 0)])
  perform(tab, [:wait, crest(6, 2), :wait, :wait, :wait])
  expect figures(tab) == "0 4 4 12"
  expect tab.stored(:local, "progress") == `{"fewest_touches":{"deep-4127":4,"2027-01-08":4}}`
}

test "scores that an earlier visit saved are shown beside their own ponds" {
  tab = open_pond("/")
  tab.store(:local, "progress", `{"fewest_touches":{"1":1,"3":5,"2027-03-01":6,"2027-02-28":4}}`)
  tab.visit("/")
  expect tab.address() == "/?pond=2"
  tab.click("Ponds")
  expect tab.is_visible("First Ring. Best 1, par 1") and tab.is_visible("The Other Hand. Par 1")
  expect tab.is_visible("Two Rings. Best 5, par 2")
  expect tab.is_visible("Nightly Pond. Best 6, par 4")
}

fn pick_nightly_pond(tab: BrowserTab) {
  tab.click("Ponds")
  tab.click("Nightly Pond. Par 4")
}

// The tests' clock starts on 1 March 2027, just after 09:00 UTC.
test "the nightly pond is still yesterday's for a player who's behind UTC" {
  tab = open_pond("/", zone: "Pacific/Honolulu")
  pick_nightly_pond(tab)
  expect tab.address() == "/?pond=2027-02-28" and heading(tab) == ["2027-02-28", "Nightly Pond"]
}

test "the nightly pond changes at the player's own midnight, but not under a game in progress" {
  set_time_limit(120s)
  tab = open_pond("/", zone: "Pacific/Kiritimati", after: 59m + 30s)  // It's 23:59:30 there.
  pick_nightly_pond(tab)
  tab.click("Wait a beat")
  before = figures(tab)
  test_tabs.wait(40s)
  expect tab.address() == "/?pond=2027-03-01" and figures(tab) == before
  pick_nightly_pond(tab)
  expect tab.address() == "/?pond=2027-03-02" and heading(tab) == ["2027-03-02", "Nightly Pond"]
}

test "a player whose language has another calendar gets the same pond as everyone else" {
  tab = open_pond("/", zone: "Asia/Bangkok", language: each("th-TH", "fa-IR"))
  pick_nightly_pond(tab)
  expect tab.address() == "/?pond=2027-03-01"
}

test "once the garden is finished, a visit opens the player's own nightly pond" {
  tab = open_pond("/", zone: "Pacific/Honolulu")
  bests = List.filled_by(15, index => "\"{index + 1}\":9").join(",")
  tab.store(:local, "progress", "\{\"fewest_touches\":\{{bests}\}\}")
  tab.visit("/")
  expect tab.address() == "/?pond=2027-02-28"
}

test "a shared night is the same pond in any time zone" {
  tab = open_pond("/", zone: each("Pacific/Honolulu", "Pacific/Kiritimati"))
  tab.visit("/?pond=2027-01-08")
  expect heading(tab) == ["2027-01-08", "Nightly Pond"] and figures(tab) == "12 0 4 0"
  expect label_of(tab, 6, 5) == "row 6, column 7: trough going right, trough going left"
}

test "each new wild pond has an address of its own" {
  tab = open_pond("/")
  var addresses = Set<Text>()
  for _ in 0..3 {
    tab.click("Ponds")
    tab.click("A new deep pond")
    addresses.add(tab.address())
  }

  expect addresses.size == 3
}

fn has_notice(tab: BrowserTab) -> Bool {
  tab.texts(role(:alert)).has("There’s no pond at that address, so here is another.")
}

test "a mistyped address opens the first pond with a notice, which goes after a wait" {
  set_time_limit(120s)
  tab = open_pond("/?pond={each("deep-4127.", "16", "2027-02-30", "%FF", "%20")}")
  expect heading(tab)[1] == "First Ring" and tab.address() == "/?pond=1"
  expect has_notice(tab) and advice(tab).starts_with("Ripples have broken the moon.")
  wait_beats(tab, 1)
  expect not has_notice(tab)
  tab.click("Undo")
  expect not has_notice(tab)
}

test "an address with a pond, an empty one or none at all has no notice" {
  expect not has_notice(open_pond(each("/?pond=", "/?pond=deep-4127", "/", "/?from=a-friend")))
}

test "the notice stays until the beat or the pond changes" {
  tab = open_pond("/?pond=16")
  for key in ["r", "z", "h", "x"] { tab.press(key) }
  choose_pond(tab, "First Ring. Par 1")
  expect has_notice(tab)
  choose_pond(tab, "Two Rings. Par 2")
  expect not has_notice(tab)
  tab.back()
  expect heading(tab)[1] == "First Ring" and not has_notice(tab)
}

test "the notice shows over a game that has come back, and goes when that's taken back" {
  tab = open_pond("/?pond=1")
  wait_beats(tab, 2)
  tab.visit("/?pond=16")
  expect has_notice(tab) and figures(tab) == "4 0 1 2"
  tab.click(each("Undo", "Start over"))
  expect not has_notice(tab)
}

test "the notice fits the window, covers no square, and moves nothing when it goes" {
  set_time_limit(120s)
  tab = open_pond("/?pond=16")
  (width, height) = each((360, 640), (844, 390), (1280, 720))
  tab.resize(width, height)
  notice = tab.bounding_box(css(".notice"))
  expect notice.x >= 0.0 and notice.x + notice.width <= F64(width) and notice.y >= 0.0
  expect notice.y + notice.height <= tab.bounding_box(css(".squares")).y
  before = tab.bounding_boxes(css(".squares, button"))
  wait_beats(tab, 1)
  expect tab.bounding_boxes(css(".squares, button")) == before
}
