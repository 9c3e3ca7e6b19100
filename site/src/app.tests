import test_tabs { css }
import ./tab { open_pond }

with test_tabs

test "the whole pond and every button fit the window" {
  set_time_limit(120s)
  tab = open_pond("/")
  for (width, height) in [(360, 640), (390, 800), (844, 390), (820, 1100), (1280, 720)] {
    tab.resize(width, height)
    expect not tab.overflows_horizontally(css("html"))
    for box in tab.bounding_boxes(css(".squares, .timeline, button")) {
      expect box.x >= 0.0 and box.x + box.width <= F64(width)
      expect box.y >= 0.0 and box.y + box.height <= F64(height)
    }
  }
}

test "random clicks and keys never break the page" {
  set_time_limit(180s)
  open_pond("/?pond=7").run_random_steps(80)
}
