// Paints the marks that guide the player.
import browser
import math { tau }
import ../shapes/point { center_of }
import ../basin { Square }
import ./brush { Pen, stroke }
import ./life { paint_spark }

// A firefly circles the square that a hint names.
pub fn paint_hint(pen: Pen, square: Square, time: F64) {
  center = center_of(square)
  for (width, color) in [(0.075, "rgb(7 20 42 / 0.6)"), (0.032, "rgb(205 255 130)")] {
    pen.begin_path()
    pen.arc(center.x, center.y, 0.48, 0, tau)
    stroke(pen, width, color)
  }

  paint_spark(pen, center.moved(1.8 * time - 0.8, 0.48), 0.3, "205 255 130", 1.0)
}
