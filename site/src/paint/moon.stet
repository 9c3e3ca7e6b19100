// Paints the night sky as the water reflects it.
import browser
import random
import ../shapes/contour { Outline, sample }
import ../shapes/point { Point, length, mix, ramp }
import ../shapes/reflection { Reflection }
import ./brush { Pen, dot, fill, glow, outline, placed, stroke }

// The moon's dark seas and bright craters, in radii from its center.
data Marking { x: F64, y: F64, radius: F64 }

const seas: List<Marking> = [
  Marking { x: -0.3, y: -0.48, radius: 0.42 },
  Marking { x: -0.62, y: -0.16, radius: 0.38 },
  Marking { x: -0.55, y: 0.14, radius: 0.3 },
  Marking { x: -0.22, y: 0.32, radius: 0.27 },
  Marking { x: -0.52, y: 0.44, radius: 0.17 },
  Marking { x: 0.03, y: -0.18, radius: 0.18 },
  Marking { x: 0.22, y: -0.42, radius: 0.29 },
  Marking { x: 0.4, y: -0.12, radius: 0.31 },
  Marking { x: 0.66, y: 0.16, radius: 0.22 },
  Marking { x: 0.44, y: 0.28, radius: 0.15 },
  Marking { x: 0.76, y: -0.3, radius: 0.17 },
]

const craters: List<Marking> = [
  Marking { x: -0.1, y: 0.7, radius: 0.06 },
  Marking { x: -0.33, y: -0.12, radius: 0.05 },
  Marking { x: -0.61, y: -0.1, radius: 0.03 },
  Marking { x: 0.28, y: 0.6, radius: 0.035 },
  Marking { x: 0.14, y: 0.22, radius: 0.04 },
  Marking { x: 0.42, y: -0.66, radius: 0.03 },
]

// The seas run together into ragged patches, which are darker toward their middles.
const sea_shades = trace_seas()

fn trace_seas() -> List<List<Outline>> {
  depth = sample(Point {}, 1.0, 56, at => {
    var total =
      0.07 * (17.0 * at.x + 3.0 * (9.0 * at.y).sin()).sin() * (14.0 * at.y + 5.0 * at.x).cos()
    for sea in seas {
      total += max(1.0 - (length(at.x - sea.x, at.y - sea.y) / sea.radius).powi(2), 0.0).powi(2)
    }

    total
  })

  [0.12, 0.3, 0.55, 0.85].map(level => depth.outlines(level))
}

// Each star's place is a share of the pond's width, so that they fill a pond of any size.
const stars = scatter_stars()

fn scatter_stars() -> List<Point> {
  var rng = random.new(1)
  List.filled_by(70, _ => Point { x: rng.float(), y: rng.float() })
}

pub fn paint_sky(pen: Pen, moon: Reflection) {
  width = 2.0 * moon.center.x
  calm = 1.0 - ramp(moon.unrest, 0.0, 0.5)
  pen.fill_style = "#091a30"
  pen.fill_rect(-1, -1, width + 2.0, width + 2.0)
  glow(pen, moon.center, 0.85 * width, "36 84 128", mix(0.6, 0.9, calm))
  for halo in moon.halos() {
    outline(pen, halo)
    fill(pen, "rgb(150 195 235 / {mix(0.04, 0.075, calm)})")
  }

  // Only calm water shows the stars.
  for i, star in stars {
    twinkle = 0.6 + 0.4 * (1.3 * moon.time + 2.1 * F64(i)).sin()
    at = Point { x: star.x * width, y: star.y * width }
    dot(pen, at, 0.0006 * width * F64(2 + i % 4), "rgb(225 238 255 / {calm * calm * twinkle})")
  }

  glow(pen, moon.center, 2.1 * moon.radius, "225 236 255", 0.5 * calm * calm)
}

pub fn paint_moon(pen: Pen, moon: Reflection) {
  calm = 1.0 - ramp(moon.unrest, 0.0, 0.8)
  outline(pen, moon.pieces())
  stroke(pen, 0.07, "rgb(200 222 245 / 0.1)")

  // Broken pieces are dimmer, so that the ripples on top of them can be read.
  fill(pen, "rgb({mix(226.0, 253.0, calm)} {mix(229.0, 247.0, calm)} 226)")
  pen.save()
  pen.clip()
  placed(pen, moon.center, 0.0, () => {
    pen.scale(moon.radius, moon.radius)
    paint_face(pen, mix(0.6, 1.0, calm))
  })

  pen.restore()
}

fn paint_face(pen: Pen, clarity: F64) {
  pen.global_alpha = clarity
  for shade in sea_shades {
    outline(pen, shade)
    fill(pen, "rgb(128 138 165 / 0.09)")
  }

  for crater in craters {
    at = Point { x: crater.x, y: crater.y }
    glow(pen, at, 3.5 * crater.radius, "255 255 248", 0.5)
    dot(pen, at, 0.7 * crater.radius, "rgb(150 155 170 / 0.25)")
  }

  limb = pen.create_radial_gradient(0, 0, 0.75, 0, 0, 2.0)
  limb.add_color_stop(0, "rgb(90 125 170 / 0)")
  limb.add_color_stop(1, "rgb(70 110 160 / 0.85)")
  pen.fill_style = limb
  pen.fill_rect(-3, -3, 6, 6)
}
