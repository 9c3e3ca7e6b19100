import test_tabs { BrowserTab, TestColor, css, wait }
import ./helpers { crest, trough }
import ./tab { figures, label_of, open_pond, perform, square, still_first_pond }

with test_tabs

// The color at a point on a pond that's `size` squares wide, measured in squares.
fn color_at(tab: BrowserTab, size: F64, x: F64, y: F64) -> TestColor {
  grid = tab.bounding_box(css(".squares"))
  canvas = tab.bounding_box(css("canvas"))
  scale = grid.width / size
  tab.color_at(css("canvas"), grid.x - canvas.x + x * scale, grid.y - canvas.y + y * scale)
}

fn is_gold(color: TestColor) -> Bool { color.r > 240 and color.b < 110 }

fn is_ink(color: TestColor) -> Bool { color.r < 15 and color.b < 45 }

fn is_moonlit(color: TestColor) -> Bool { color.r > 190 and color.b > 180 }

// Whether there's any dark water on a line down the middle of the first pond's moon.
fn is_moon_cracked(tab: BrowserTab) -> Bool {
  List.filled_by(40, i => 1.5 + 0.05 * F64(i)).any(y => not is_moonlit(color_at(tab, 5.0, 2.7, y)))
}

test "a crest is solid gold and a trough is hollow, on the side of the square that it's going to" {
  tab = open_pond("/")
  wait(400ms)
  expect is_gold(color_at(tab, 5.0, 0.84, 2.5)) and not is_gold(color_at(tab, 5.0, 0.16, 2.5))
  expect not is_ink(color_at(tab, 5.0, 3.84, 3.5))
  perform(tab, [trough(2, 3)])
  wait(400ms)
  expect is_gold(color_at(tab, 5.0, 1.84, 2.5)) and not is_gold(color_at(tab, 5.0, 0.84, 2.5))
  expect is_ink(color_at(tab, 5.0, 3.84, 3.5))
}

test "the moon gathers when the pond is stilled, and breaks again on Undo" {
  set_time_limit(120s)
  tab = open_pond("/")
  tab.set_reduced_motion(false)
  wait(2s)
  expect is_moon_cracked(tab) and figures(tab) == "4 0 1 0"
  still_first_pond(tab)
  wait(3s)
  expect not is_moon_cracked(tab)
  tab.click("Undo")
  wait(1s)
  expect is_moon_cracked(tab) and is_gold(color_at(tab, 5.0, 2.84, 2.5))
}

test "a new pond's stones are painted where they stand, at any size of window" {
  tab = open_pond("/?pond=3")
  wait(400ms)
  tab.click("Ponds")
  tab.click("Stepping Stones. Par 3")
  for (width, height) in [(1200, 700), (390, 800)] {
    tab.resize(width, height)
    wait(400ms)
    stone = color_at(tab, 6.0, 4.5, 1.5)
    water = color_at(tab, 6.0, 5.5, 1.3)
    expect stone.b - stone.g < 25 and stone.r > 45 and water.b > 2 * water.r
  }
}

test "the firefly rings the square that the hint names" {
  tab = open_pond("/?pond=3")
  wait(400ms)
  expect color_at(tab, 5.0, 1.5, 3.98).g < 245
  tab.click("Hint")
  wait(400ms)
  expect color_at(tab, 5.0, 1.5, 3.98) == TestColor { r: 205, g: 255, b: 130, a: 255 }
}

test "the square under the mouse is tinted like the chosen wave, until the mouse leaves" {
  tab = open_pond("/")
  wait(400ms)
  plain = color_at(tab, 5.0, 3.7, 4.7)
  tab.hover(square(3, 4))
  wait(400ms)
  for_trough = color_at(tab, 5.0, 3.7, 4.7)
  tab.press("x")
  wait(400ms)
  for_crest = color_at(tab, 5.0, 3.7, 4.7)
  expect for_trough.b > plain.b + 15 and for_crest.r > for_trough.r + 15
  tab.hover("Ponds")
  wait(400ms)
  expect color_at(tab, 5.0, 3.7, 4.7) == plain
}

test "reeds are painted on their square" {
  tab = open_pond("/?pond=6")
  wait(400ms)
  reeds = color_at(tab, 5.0, 2.5, 4.6)
  water = color_at(tab, 5.0, 1.5, 4.6)
  expect reeds.g > reeds.b and water.b > water.g
}

// The colors along a line that runs east.
fn colors_along(tab: BrowserTab, size: F64, from: F64, to: F64, y: F64) -> List<TestColor> {
  List.filled_by(9, i => color_at(tab, size, from + (to - from) * F64(i) / 8.0, y))
}

test "a ripple of height 2 has its height written behind it, and its own shape is unchanged" {
  tab = open_pond("/")
  perform(tab, [crest(2, 2)])
  wait(400ms)
  body = colors_along(tab, 5.0, 3.81, 3.93, 2.5)
  expect body.all(is_gold) and not colors_along(tab, 5.0, 3.6, 3.64, 2.57).any(is_gold)
  tab.click("Start over")
  perform(tab, [:wait, :wait, crest(2, 2)])
  wait(400ms)

  // That's the foot of the 2.
  expect colors_along(tab, 5.0, 3.6, 3.64, 2.57).any(is_gold)
  expect colors_along(tab, 5.0, 3.81, 3.93, 2.5) == body
}

test "on a phone, a trough over the moon has a bright edge with dark water on both sides" {
  tab = open_pond("/?pond=14")
  tab.resize(390, 760)
  wait(400ms)

  // This one is on row 4, column 4, and is going left.
  across = colors_along(tab, 7.0, 3.0, 3.16, 3.5)
  edge = across.find_where(color => color.g > 200 and color.r < 130) else panic("there's no edge")
  expect across[..edge].any(is_ink) and across[edge..].any(is_ink)
}

test "a stone under the mouse isn't tinted, and the picture goes on" {
  tab = open_pond("/?pond=4")
  wait(400ms)
  stone = color_at(tab, 6.0, 4.5, 1.5)
  water = color_at(tab, 6.0, 0.7, 4.7)
  tab.hover(square(4, 1))
  wait(400ms)
  expect color_at(tab, 6.0, 4.5, 1.5) == stone
  tab.hover(square(0, 4))
  wait(400ms)
  expect color_at(tab, 6.0, 0.7, 4.7).b > water.b + 15
}

fn is_reed_green(color: TestColor) -> Bool { color.g > 220 and color.r < 140 and color.b < 130 }

test "a ripple that's bound for the reeds is narrow and has a green stem, and its label says so" {
  tab = open_pond("/?pond=7")
  wait(400ms)
  expect label_of(tab, 1, 3) == "row 4, column 2: crest going down (bound for the reeds)"
  expect label_of(tab, 3, 3) == "row 4, column 4: crest going down"
  expect tab.count(css("[aria-label*='bound for the reeds']")) == 1
  expect is_gold(color_at(tab, 6.0, 1.5, 3.84)) and is_gold(color_at(tab, 6.0, 3.5, 3.84))
  expect not is_gold(color_at(tab, 6.0, 1.65, 3.81)) and is_gold(color_at(tab, 6.0, 3.65, 3.81))
  expect is_reed_green(color_at(tab, 6.0, 1.5, 3.6))
  expect not is_reed_green(color_at(tab, 6.0, 3.5, 3.6))
}

test "a trough that's bound for the reeds is still hollow" {
  tab = open_pond("/?pond=6")
  perform(tab, [:wait, :wait, :wait, trough(2, 2)])
  wait(400ms)
  expect label_of(tab, 2, 1) == "row 2, column 3: trough going up (bound for the reeds)"
  expect is_ink(color_at(tab, 5.0, 2.5, 1.16)) and is_reed_green(color_at(tab, 5.0, 2.5, 1.4))
}
