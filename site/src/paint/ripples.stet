// Paints the ripples. A crest is solid gold and a trough is hollow blue, so shape alone tells them
// apart. One that lasts is a crescent, and one that's bound for the reeds is an arrowhead.
import browser
import math { tau }
import ../shapes/fronts { Front, ring_radius }
import ../shapes/point { Point, angle_of }
import ./brush { Pen, dot, fill, glow, placed, stroke }

const crest_rgb = "255 196 92"
const trough_rgb = "104 222 255"
const reed_green = "rgb(125 235 110)"
const ink = "#071426"

// A height is written this far behind a ripple's tip, so that it doesn't hide which way that
// points.
const badge_behind = 0.2

pub fn rgb_of(height: Int) -> Str {
  if height > 0 { crest_rgb } else { trough_rgb }
}

// All the shadows go down first, so that none of them dims a neighbor.
pub fn paint_ripples(pen: Pen, fronts: [Front]) {
  for front in fronts { in_frame_of(pen, front, () => paint_wake(pen, front)) }
  for front in fronts { in_frame_of(pen, front, () => paint_body(pen, front)) }
  for front in fronts {
    if front.height.abs() > 1 { paint_height(pen, front) }
  }
}

// Draws as if the ripple's tip were at the origin, heading right.
fn in_frame_of(pen: Pen, front: Front, draw: fn()) {
  placed(pen, front.tip, angle_of(front.direction), () => {
    pen.global_alpha = front.opacity
    draw()
  })
}

fn paint_wake(pen: Pen, front: Front) {
  glow(pen, Point { x: -0.12 * front.bulge }, 0.42, "7 20 42", 0.85)

  // The faint ring shows which square the ripple is on.
  pen.begin_path()
  pen.arc(-ring_radius * front.bulge, 0, ring_radius - 0.02, 0, tau)
  stroke(pen, 0.014, "rgb({rgb_of(front.height)} / {0.26 * front.bulge})")

  // The moon's pieces are as bright as a ripple, so each has dark water of its own to stand on.
  trace_body(pen, front)
  stroke(pen, 0.15, ink)
  trace_trail(pen, front)
  stroke(pen, 0.11, ink)
  if front.height.abs() > 1 {
    dot(pen, Point { x: -badge_behind * front.bulge }, 0.15, ink)
  }
}

fn paint_body(pen: Pen, front: Front) {
  color = "rgb({rgb_of(front.height)})"

  // A taller ripple has its height written where the trail would be.
  if front.height.abs() == 1 {
    trace_trail(pen, front)
    stroke(pen, 0.034, trail_color(front))
  }

  trace_body(pen, front)
  fill(pen, if front.height > 0 { color } else { ink })
  stroke(pen, 0.042, color)
}

fn trail_color(front: Front) -> Text {
  if front.is_bound_for_reeds { reed_green } else { "rgb({rgb_of(front.height)})" }
}

fn trace_body(pen: Pen, front: Front) {
  if front.is_bound_for_reeds { trace_arrowhead(pen, front) } else { trace_crescent(pen, front) }
}

fn trace_trail(pen: Pen, front: Front) {
  if front.is_bound_for_reeds { trace_stem(pen, front) } else { trace_echo(pen, front) }
}

// Its ends stop short of those of the other ripples on its square.
fn trace_crescent(pen: Pen, front: Front) {
  span = 0.56 * ring_radius
  sag = 0.27 * ring_radius * front.bulge
  pen.begin_path()
  pen.move_to(-sag, -span)
  pen.quadratic_curve_to(sag + 0.15, 0, -sag, span)
  pen.quadratic_curve_to(sag - 0.125, 0, -sag, -span)
  pen.close_path()
}

fn trace_echo(pen: Pen, front: Front) {
  (x, sag) = (-0.165 * front.bulge, 0.035 * front.bulge)
  pen.begin_path()
  pen.move_to(x - sag, -0.085)
  pen.quadratic_curve_to(x + sag, 0, x - sag, 0.085)
}

fn trace_arrowhead(pen: Pen, front: Front) {
  pen.begin_path()
  pen.move_to(0.11 * front.bulge, 0)
  for side in [-0.095, 0.095] { pen.line_to(-0.08 * front.bulge, side) }
  pen.close_path()
}

// A stem with two pairs of leaves, which ends in the middle of the ripple's square.
fn trace_stem(pen: Pen, front: Front) {
  pen.begin_path()
  pen.move_to(-0.08 * front.bulge, 0)
  pen.line_to(-ring_radius * front.bulge, 0)
  for (behind, span) in [(0.13, 0.1), (0.23, 0.06)] {
    pen.move_to(-(behind + 0.06) * front.bulge, -span)
    pen.line_to(-behind * front.bulge, 0)
    pen.line_to(-(behind + 0.06) * front.bulge, span)
  }
}

fn paint_height(pen: Pen, front: Front) {
  placed(pen, front.tip.moved(angle_of(front.direction), -badge_behind * front.bulge), 0.0, () => {
    pen.global_alpha = front.opacity

    // Browsers won't set type as small as a quarter of a unit.
    pen.scale(0.01, 0.01)
    pen.font = "bold 23px system-ui, sans-serif"
    pen.text_align = :center
    pen.fill_style = trail_color(front)
    pen.fill_text("{front.height.abs()}", 0, 8, max_width: 17)
  })
}
