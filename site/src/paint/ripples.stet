// Paints the ripples. A crest is solid gold and a trough is hollow blue, so shape alone tells them
// apart.
import browser
import math { tau }
import ../shapes/fronts { Front, ring_radius }
import ../shapes/point { Point, angle_of }
import ./brush { Pen, dot, fill, glow, placed, stroke }

const crest_rgb = "255 196 92"
const trough_rgb = "104 222 255"
const ink = "#071426"

pub fn rgb_of(height: Int) -> Str {
  if height > 0 { crest_rgb } else { trough_rgb }
}

// All the shadows go down first, so that none of them dims a neighbor.
pub fn paint_ripples(pen: Pen, fronts: [Front]) {
  for front in fronts { in_frame_of(pen, front, () => paint_wake(pen, front)) }
  for front in fronts { in_frame_of(pen, front, () => paint_crescent(pen, front)) }
  for front in fronts {
    if front.height.abs() > 1 { paint_height(pen, front) }
  }
}

// Draws as if the ripple's tip were at the origin, heading right.
fn in_frame_of(pen: Pen, front: Front, draw: fn()) {
  placed(pen, front.tip, angle_of(front.direction), () => {
    pen.global_alpha = front.opacity
    draw()
  })
}

fn paint_wake(pen: Pen, front: Front) {
  glow(pen, Point { x: -0.12 * front.bulge }, 0.42, "7 20 42", 0.85)
  glow(pen, Point { x: -0.04 * front.bulge }, 0.3, rgb_of(front.height), 0.25)

  // The faint ring shows which square the ripple is on.
  pen.begin_path()
  pen.arc(-ring_radius * front.bulge, 0, ring_radius - 0.02, 0, tau)
  stroke(pen, 0.014, "rgb({rgb_of(front.height)} / {0.26 * front.bulge})")
  for (behind, span, strength) in [(0.17, 0.13, 0.8), (0.25, 0.07, 0.5)] {
    pen.begin_path()
    add_curve(pen, -behind * front.bulge, span, 0.42 * span * front.bulge)
    stroke(pen, 0.018, "rgb({rgb_of(front.height)} / {strength})")
  }
}

// A curve whose middle is at `x`, and whose ends trail behind that by `sag`.
fn add_curve(pen: Pen, x: F64, span: F64, sag: F64) {
  pen.move_to(x - sag, -span)
  pen.quadratic_curve_to(x + sag, 0, x - sag, span)
}

fn paint_crescent(pen: Pen, front: Front) {
  span = 0.69 * ring_radius
  sag = 0.3 * ring_radius * front.bulge
  pen.begin_path()
  pen.move_to(-sag, -span)
  pen.quadratic_curve_to(sag + 0.05, 0, -sag, span)
  pen.quadratic_curve_to(sag - 0.15, 0, -sag, -span)
  pen.close_path()
  stroke(pen, 0.06, "rgb(7 20 42 / 0.5)")
  fill(pen, if front.height > 0 { "rgb({crest_rgb})" } else { ink })
  stroke(pen, 0.02, "rgb({rgb_of(front.height)})")
}

fn paint_height(pen: Pen, front: Front) {
  placed(pen, front.tip, 0.0, () => {
    pen.global_alpha = front.opacity
    dot(pen, Point {}, 0.13, if front.height > 0 { "rgb({crest_rgb})" } else { ink })
    stroke(pen, 0.022, if front.height > 0 { ink } else { "rgb({trough_rgb})" })

    // Browsers won't set type as small as a fifth of a unit.
    pen.scale(0.01, 0.01)
    pen.font = "bold 19px system-ui, sans-serif"
    pen.text_align = :center
    pen.fill_style = if front.height > 0 { ink } else { "rgb({trough_rgb})" }
    pen.fill_text("{front.height.abs()}", 0, 7, max_width: 22)
  })
}
