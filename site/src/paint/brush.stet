// Small strokes that all the painting shares.
import browser
import math { tau }
import ../shapes/contour { Outline }
import ../shapes/point { Point }

pub type Pen = CanvasRenderingContext2D

// Runs `draw` with the origin moved and turned, and then puts back all the pen's settings.
pub fn placed(pen: Pen, at: Point, angle: F64, draw: fn()) {
  pen.save()
  pen.translate(at.x, at.y)
  pen.rotate(angle)
  draw()
  pen.restore()
}

pub fn dot(pen: Pen, at: Point, radius: F64, color: Str) {
  pen.fill_style = color
  pen.begin_path()
  pen.arc(at.x, at.y, radius, 0, tau)
  pen.fill()
}

// A spot of light or shade that fades away at its edge. `rgb` is three numbers, as in "255 240 0".
pub fn glow(pen: Pen, at: Point, radius: F64, rgb: Str, strength: F64) {
  light = pen.create_radial_gradient(at.x, at.y, 0, at.x, at.y, radius)
  light.add_color_stop(0, "rgb({rgb} / {strength})")
  light.add_color_stop(0.45, "rgb({rgb} / {0.45 * strength})")
  light.add_color_stop(1, "rgb({rgb} / 0)")
  pen.fill_style = light
  pen.fill_rect(at.x - radius, at.y - radius, 2.0 * radius, 2.0 * radius)
}

pub fn stroke(pen: Pen, width: F64, color: Str) {
  pen.line_width = width
  pen.stroke_style = color
  pen.stroke()
}

pub fn fill(pen: Pen, color: Str) {
  pen.fill_style = color
  pen.fill()
}

// Begins a path of these outlines, with their corners rounded.
pub fn outline(pen: Pen, outlines: [Outline]) {
  pen.begin_path()
  for points in outlines { add_loop(pen, points) }
}

pub fn add_loop(pen: Pen, points: [Point]) {
  last = points.last() else return
  start = last.toward(points[0], 0.5)
  pen.move_to(start.x, start.y)
  for i, corner in points {
    end = corner.toward(points[(i + 1) % points.size], 0.5)
    pen.quadratic_curve_to(corner.x, corner.y, end.x, end.y)
  }

  pen.close_path()
}
