// Paints everything that never moves: the bank, its plants and the stones. It leaves a hole for the
// water to show through.
import browser
import math { tau }
import random { Rng }
import ../basin { Basin }
import ../shapes/point { Point, center_of, middle_of, mix }
import ../shapes/shore { lump, shoreline, spots_along }
import ./brush { Pen, add_loop, dot, fill, glow, outline, placed, stroke }
import ./plants { paint_fern, paint_maple_leaf, paint_tuft }

// This is the page's background too, so the picture has no visible edge.
const night = "#060d14"

pub fn paint_bank(pen: Pen, basin: Basin) {
  var rng = random.new(basin.squares_of(:water).sum(square => 31 * square.x * square.y + square.x))
  shore = shoreline(basin)

  // The garden is the same size on the screen however many squares the pond has.
  unit = F64(basin.size) / 6.0
  paint_ground(pen, basin, shore, unit)
  paint_grass(pen, shore, unit, edit rng)
  paint_edging(pen, basin, shore, unit, edit rng)
  for square in basin.squares_of(:stone) { paint_boulder(pen, center_of(square), edit rng) }
  paint_corners(pen, F64(basin.size), unit, edit rng)
}

fn paint_ground(pen: Pen, basin: Basin, shore: [Point], unit: F64) {
  outline(pen, [shore])
  for width in [0.3, 0.5, 0.8] { stroke(pen, width * unit, "rgb(2 8 16 / 0.16)") }

  middle = middle_of(basin)
  moss = pen.create_radial_gradient(middle.x, middle.y, 2.9 * unit, middle.x, middle.y, 4.05 * unit)
  moss.add_color_stop(0, "#132a28")
  moss.add_color_stop(1, night)
  pen.begin_path()
  pen.rect(-2.0 * unit, -2.0 * unit, 10.0 * unit, 10.0 * unit)
  add_loop(pen, shore)
  pen.fill_style = moss
  pen.fill(:evenodd)
}

// The grass is darker the further it is from the moonlit water, so that's painted first.
fn paint_grass(pen: Pen, shore: [Point], unit: F64, edit rng: Rng) {
  for (distance, lightness) in [(0.62, 7.5), (0.46, 11.0), (0.3, 16.0)] {
    for spot in spots_along(shore, 0.2 * unit) {
      if rng.chance(0.25) { continue }
      root = spot.at.moved(spot.inland, unit * distance * mix(0.8, 1.15, rng.float()))
      paint_tuft(pen, root, 0.24 * unit, lightness, edit rng)
    }
  }
}

// Ripples bounce off the bank, so it's lined with stones, except behind the reeds.
fn paint_edging(pen: Pen, basin: Basin, shore: [Point], unit: F64, edit rng: Rng) {
  reeds = basin.squares_of(:reeds).map(center_of)
  for (spacing, least, most) in [(0.17, 0.05, 0.11), (0.44, 0.12, 0.26)] {
    for spot in spots_along(shore, spacing * unit) {
      if reeds.any(center => center.distance_to(spot.at) < 0.8) { continue }
      radius = unit * mix(least, most, rng.float())
      at = spot.at.moved(spot.inland + rng.float() - 0.5, radius * mix(0.3, 0.9, rng.float()))
      paint_stone(pen, at, radius, mix(19.0, 29.0, rng.float()), edit rng)
    }
  }
}

fn paint_stone(pen: Pen, at: Point, radius: F64, lightness: F64, edit rng: Rng) {
  hue = mix(195.0, 225.0, rng.float())
  body = [lump(radius, 7, edit rng)]
  placed(pen, at, 0.0, () => {
    glow(pen, Point { x: 0.1 * radius, y: 0.25 * radius }, 1.5 * radius, "1 4 9", 1.0)
    outline(pen, body)
    fill(pen, "hsl({hue} 20% {0.62 * lightness}%)")
    pen.clip()

    // Smaller copies of the outline, shifted toward the light, round it off.
    for brightness in [0.9, 1.1] {
      pen.translate(-0.08 * radius, -0.15 * radius)
      pen.scale(0.84, 0.8)
      outline(pen, body)
      fill(pen, "hsl({hue} 16% {brightness * lightness}%)")
    }
  })
}

fn paint_boulder(pen: Pen, at: Point, edit rng: Rng) {
  placed(pen, at, 0.0, () => {
    outline(pen, [lump(0.55, 9, edit rng)])
    stroke(pen, 0.014, "rgb(160 200 235 / 0.3)")
  })

  paint_stone(pen, at, 0.48, 35.0, edit rng)
  patch = at.moved(tau * rng.float(), 0.17)
  for _ in 0..70 {
    speck = patch.moved(tau * rng.float(), 0.19 * rng.float())
    dot(pen, speck, mix(0.01, 0.03, rng.float()), "hsl(135 25% {mix(22.0, 36.0, rng.float())}%)")
  }
}

// Every pond has bank in its corners, so what stands there hides no water.
fn paint_corners(pen: Pen, width: F64, unit: F64, edit rng: Rng) {
  paint_fern(pen, Point { x: 0.1 * unit, y: width - 0.1 * unit }, 0.85 * unit, edit rng)
  paint_fern(pen, Point { x: width - 0.12 * unit, y: 0.12 * unit }, 0.75 * unit, edit rng)
  paint_maple(pen, Point { x: 0.08 * unit, y: 0.08 * unit }, unit, edit rng)
  placed(pen, Point { x: width - 0.15 * unit, y: width - 0.15 * unit }, 0.0, () => {
    pen.scale(unit, unit)
    paint_lantern(pen)
  })
}

fn paint_maple(pen: Pen, at: Point, unit: F64, edit rng: Rng) {
  glow(pen, at, 0.9 * unit, "22 6 10", 1.0)
  for _ in 0..170 {
    leaf = at.moved(tau * rng.float(), 0.7 * unit * rng.float().sqrt())
    paint_maple_leaf(pen, leaf, unit * mix(0.11, 0.17, rng.float()), edit rng)
  }
}

fn paint_lantern(pen: Pen) {
  glow(pen, Point {}, 0.98, "255 170 80", 0.34)
  pen.fill_style = "#38424b"
  pen.fill_rect(-0.08, 0.16, 0.16, 0.22)
  pen.fill_rect(-0.2, 0.36, 0.4, 0.08)
  pen.fill_style = "#57595a"
  pen.fill_rect(-0.24, 0.11, 0.48, 0.07)
  pen.fill_rect(-0.17, -0.16, 0.34, 0.28)
  pen.fill_style = "#ffd996"
  for left in [-0.12, 0.015] { pen.fill_rect(left, -0.11, 0.105, 0.19) }
  glow(pen, Point {}, 0.32, "255 200 110", 0.6)
  pen.begin_path()
  pen.move_to(-0.4, -0.2)
  pen.quadratic_curve_to(-0.14, -0.22, 0, -0.41)
  pen.quadratic_curve_to(0.14, -0.22, 0.4, -0.2)
  pen.quadratic_curve_to(0, -0.07, -0.4, -0.2)
  fill(pen, "#46515c")
  dot(pen, Point { y: -0.42 }, 0.05, "#46515c")
}
