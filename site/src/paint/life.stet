// Paints what comes and goes: splashes, fireflies, and the koi that rise when the pond is still.
import browser
import math { tau }
import ../shapes/motion { Splash }
import ../shapes/point { Point, center_of, ramp }
import ../shapes/reflection { Reflection }
import ./brush { Pen, dot, fill, glow, outline, placed, stroke }
import ./ripples { rgb_of }

pub fn paint_splash(pen: Pen, splash: Splash, moon: Point) {
  center = center_of(splash.touch.square)
  rgb = rgb_of(splash.touch.wave.height)
  fade = (1.0 - splash.age).powi(3)
  glow(pen, center, 0.7, rgb, 0.6 * fade * fade)
  for ring in [1.0, 0.72, 0.48] {
    pen.begin_path()
    pen.arc(center.x, center.y, 1.4 * ring * splash.age.sqrt(), 0, tau)
    stroke(pen, 0.025 * ring, "rgb({rgb} / {0.8 * fade})")
  }

  // The light of each canceled ripple goes back to the moon.
  for start in splash.canceled {
    for mote in 0..5 {
      scattered = start.moved(center.angle_to(start) + 0.7 * F64(mote - 2), 0.7 * splash.age.sqrt())
      at = scattered.toward(moon, ramp(splash.age, 0.15 + 0.05 * F64(mote), 1.0))
      paint_spark(pen, at, 0.11, "255 246 220", 1.0 - ramp(splash.age, 0.7, 1.0))
    }
  }
}

pub fn paint_spark(pen: Pen, at: Point, radius: F64, rgb: Str, strength: F64) {
  glow(pen, at, radius, rgb, 0.6 * strength)
  dot(pen, at, 0.17 * radius, "rgb(255 255 235 / {strength})")
}

// Fireflies keep to the bank, so that they aren't taken for part of the puzzle.
pub fn paint_fireflies(pen: Pen, middle: Point, time: F64) {
  for i in 0..14 {
    phase = 2.4 * F64(i)
    angle = phase + 0.16 * (0.23 * time + 3.0 * phase).sin()
    distance = 1.17 + 0.09 * (2.0 * angle).sin().abs() + 0.05 * (0.41 * time + phase).sin()
    blink = ramp((0.7 * time + 1.7 * phase).sin(), -0.2, 0.9)
    paint_spark(
      pen,
      middle.moved(angle, distance * middle.x),
      0.04 * middle.x,
      "205 255 130",
      blink,
    )
  }
}

pub fn paint_koi(pen: Pen, moon: Reflection) {
  calm = 1.0 - ramp(moon.unrest, 0.0, 0.2)
  if calm == 0.0 { return }
  pen.save()
  pen.global_alpha = 0.85 * calm
  paint_fish(pen, moon, 0.2 * moon.time, "#f08a4b", "#fbeedd")
  paint_fish(pen, moon, 0.2 * moon.time + tau / 2.0, "#f4ead8", "#e2603c")
  pen.restore()
}

// A koi's half-width at even steps from its nose to the tip of its tail.
const girths = [0.35, 0.85, 1.0, 1.0, 0.9, 0.72, 0.5, 0.28, 0.2, 0.6, 1.05]

// The fish curves round the moon, with its nose at `angle`.
fn paint_fish(pen: Pen, moon: Reflection, angle: F64, color: Str, patch_color: Str) {
  width = 0.075 * moon.radius
  var spine = List<Point>(), left = List<Point>(), right = List<Point>()
  for i, girth in girths {
    around = angle - 0.05 * F64(i)
    wiggle = 0.004 * F64(i) * (3.0 * moon.time - 0.7 * F64(i)).sin()
    at = moon.center.moved(around, (1.3 + wiggle) * moon.radius)
    spine.push(at)
    left.push(at.moved(around, girth * width))
    right.push(at.moved(around, -girth * width))
  }

  for side in [-0.9, 0.9] {
    placed(pen, spine[2], angle - 0.1 - tau / 4.0 + side, () => {
      pen.begin_path()
      pen.ellipse(1.5 * width, 0, 0.8 * width, 0.36 * width, 0, 0, tau)
      fill(pen, color)
    })
  }

  outline(pen, [left + [spine[9]] + right.reversed()])
  fill(pen, color)
  for (i, size) in [(1, 0.5), (3, 0.7), (5, 0.42)] { dot(pen, spine[i], size * width, patch_color) }
}
