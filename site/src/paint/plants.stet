// Paints what grows in the pond and round it.
import browser
import math { tau }
import random { Rng }
import ../basin { Square }
import ../shapes/point { Point, center_of, mix }
import ./brush { Pen, fill, glow, placed, stroke }

// A pointed leaf that runs from the origin to the right, and whose tip is `bend` to one side.
fn add_blade(pen: Pen, length: F64, width: F64, bend: F64) {
  pen.move_to(0, 0)
  pen.quadratic_curve_to(0.45 * length, -width, length, bend)
  pen.quadratic_curve_to(0.45 * length, width, 0, 0)
}

fn paint_blade(pen: Pen, root: Point, angle: F64, length: F64, width: F64, bend: F64, color: Str) {
  placed(pen, root, angle, () => {
    pen.begin_path()
    add_blade(pen, length, width, bend)
    fill(pen, color)
  })
}

fn night_green(lightness: F64, edit rng: Rng) -> Text {
  "hsl({mix(140.0, 178.0, rng.float())} 34% {lightness * mix(0.7, 1.25, rng.float())}%)"
}

pub fn paint_tuft(pen: Pen, root: Point, length: F64, lightness: F64, edit rng: Rng) {
  for _ in 0..13 {
    reach = length * mix(0.55, 1.0, rng.float())
    bend = reach * mix(-0.35, 0.35, rng.float())
    paint_blade(
      pen,
      root,
      tau * rng.float(),
      reach,
      0.09 * length,
      bend,
      night_green(lightness, edit rng),
    )
  }
}

// A fern as it's seen from above, with its fronds all round.
pub fn paint_fern(pen: Pen, root: Point, length: F64, edit rng: Rng) {
  glow(pen, root, 1.1 * length, "2 6 10", 0.8)
  for frond in 0..9 {
    var at = root, angle = tau * (F64(frond) + 0.6 * rng.float()) / 9.0
    curl = mix(-0.06, 0.06, rng.float())
    step = length * mix(0.7, 1.0, rng.float()) / 13.0
    color = night_green(22.0, edit rng)
    for pair in 1..=13 {
      at = at.moved(angle, step)
      angle += curl
      size = 2.9 * step * (0.5 + 0.19 * F64(pair)).sin()
      for side in [-1.05, 1.05] {
        paint_blade(pen, at, angle + side, size, 0.28 * size, 0.0, color)
      }
    }
  }
}

pub fn paint_maple_leaf(pen: Pen, at: Point, size: F64, edit rng: Rng) {
  color = "hsl({mix(-12.0, 14.0, rng.float())} 48% {mix(17.0, 36.0, rng.float())}%)"
  turn = tau * rng.float()
  for lobe in -3..=3 {
    length = size * (1.0 - 0.06 * F64(lobe * lobe))
    paint_blade(pen, at, turn + 0.62 * F64(lobe), length, 0.27 * length, 0.0, color)
  }
}

// Reeds sway, so they're painted at every frame. The square's own seed keeps each stem in place.
pub fn paint_reeds(pen: Pen, square: Square, time: F64) {
  var rng = random.new(100 * square.y + square.x)
  center = center_of(square)
  glow(pen, center, 0.72, "10 34 24", 1.0)
  for stem in 0..26 {
    across = mix(-0.36, 0.36, (0.618 * F64(stem)).floor_mod(1.0))
    root = Point { x: center.x + across, y: center.y + mix(-0.05, 0.46, F64(stem) / 25.0) }
    sway = 0.06 * (1.1 * time + 2.0 * root.x + 0.3 * F64(stem)).sin()
    angle = -tau / 4.0 + 0.5 * across + sway + mix(-0.16, 0.16, rng.float())
    length = mix(0.4, 0.6, rng.float())
    color = "hsl({mix(88.0, 140.0, rng.float())} 34% {mix(22.0, 44.0, F64(stem) / 25.0)}%)"
    paint_blade(pen, root, angle, length, 0.045, mix(-0.12, 0.12, rng.float()), color)
    if stem % 5 == 3 { placed(pen, root, angle, () => paint_cattail(pen, length)) }
  }
}

fn paint_cattail(pen: Pen, height: F64) {
  pen.begin_path()
  pen.move_to(0, 0)
  pen.line_to(height + 0.12, 0)
  stroke(pen, 0.014, "#7f9a62")
  pen.begin_path()
  pen.move_to(height - 0.08, 0)
  pen.line_to(height + 0.05, 0)
  stroke(pen, 0.055, "#96684a")
}
