// Paints the marks that guide the player.
import browser
import math { tau }
import ../basin { Basin, Course, Direction, Square }
import ../lanes { far_end }
import ../shapes/point { angle_of, center_of }
import ../water { Touch }
import ./brush { Pen, dot, stroke }
import ./life { paint_spark }
import ./ripples { rgb_of }

// A firefly circles the square that a hint names.
pub fn paint_hint(pen: Pen, square: Square, time: F64) {
  center = center_of(square)
  for (width, color) in [(0.075, "rgb(7 20 42 / 0.6)"), (0.032, "rgb(205 255 130)")] {
    pen.begin_path()
    pen.arc(center.x, center.y, 0.48, 0, tau)
    stroke(pen, width, color)
  }

  paint_spark(pen, center.moved(1.8 * time - 0.8, 0.48), 0.3, "205 255 130", 1.0)
}

// Shows the ring that a touch would make, and how far its ripples would run.
pub fn paint_aim(pen: Pen, basin: Basin, touch: Touch) {
  center = center_of(touch.square)
  rgb = rgb_of(touch.wave.height)
  pen.save()
  pen.set_line_dash([0.02, 0.08])
  pen.begin_path()
  for direction in Direction.all {
    start = center.moved(angle_of(direction), 0.44)
    last = far_end(basin, Course { square: touch.square, direction })
    end = center_of(last).moved(angle_of(direction), 0.5)
    pen.move_to(start.x, start.y)
    pen.line_to(end.x, end.y)
  }

  stroke(pen, 0.024, "rgb({rgb} / 0.6)")
  pen.restore()
  dot(pen, center, 0.44, "rgb({rgb} / 0.16)")
  stroke(pen, 0.018, "rgb({rgb} / 0.85)")
}
