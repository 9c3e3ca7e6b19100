import test_tabs { BrowserTab, css, role }
import ./tab { advice, choose_pond, figures, heading, open_pond, wait_beats }

with test_tabs

fn has_notice(tab: BrowserTab) -> Bool {
  tab.texts(role(:alert)).has("There’s no pond at that address, so here is another.")
}

test "a mistyped address opens the first pond with a notice, which goes after a wait" {
  set_time_limit(120s)
  tab = open_pond("/?pond={each("deep-4127.", "16", "2027-02-30", "%FF", "%20")}")
  expect heading(tab)[1] == "First Ring" and tab.address() == "/?pond=1"
  expect has_notice(tab) and advice(tab).starts_with("Ripples have broken the moon.")
  wait_beats(tab, 1)
  expect not has_notice(tab)
  tab.click("Undo")
  expect not has_notice(tab)
}

test "an address with a pond, an empty one or none at all has no notice" {
  expect not has_notice(open_pond(each("/?pond=", "/?pond=deep-4127", "/", "/?from=a-friend")))
}

test "the notice stays until the beat or the pond changes" {
  tab = open_pond("/?pond=16")
  for key in ["r", "z", "h", "x"] { tab.press(key) }
  choose_pond(tab, "First Ring. Par 1")
  expect has_notice(tab)
  choose_pond(tab, "Two Rings. Par 2")
  expect not has_notice(tab)
  tab.back()
  expect heading(tab)[1] == "First Ring" and not has_notice(tab)
}

test "the notice shows over a game that has come back, and goes when that's taken back" {
  tab = open_pond("/?pond=1")
  wait_beats(tab, 2)
  tab.visit("/?pond=16")
  expect has_notice(tab) and figures(tab) == "4 0 1 2"
  tab.click(each("Undo", "Start over"))
  expect not has_notice(tab)
}

test "the notice fits the window, covers no square, and moves nothing when it goes" {
  set_time_limit(120s)
  tab = open_pond("/?pond=16")
  (width, height) = each((360, 640), (844, 390), (1280, 720))
  tab.resize(width, height)
  notice = tab.bounding_box(css(".notice"))
  expect notice.x >= 0.0 and notice.x + notice.width <= F64(width) and notice.y >= 0.0
  expect notice.y + notice.height <= tab.bounding_box(css(".squares")).y
  before = tab.bounding_boxes(css(".squares, button"))
  wait_beats(tab, 1)
  expect tab.bounding_boxes(css(".squares, button")) == before
}
