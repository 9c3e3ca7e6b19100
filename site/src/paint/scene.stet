// Puts the picture together, from the bottom of the pond to the top.
import browser
import ../basin { Basin, Square }
import ../shapes/fronts { Front }
import ../shapes/motion { Splash }
import ../shapes/point { center_of, ramp }
import ../shapes/reflection { Reflection, Swell }
import ../water { Touch }
import ./bank { paint_bank }
import ./brush { Pen, dot }
import ./life { paint_fireflies, paint_koi, paint_splash }
import ./marks { paint_aim, paint_hint }
import ./moon { paint_moon, paint_sky }
import ./plants { paint_reeds }
import ./ripples { paint_ripples }

// The share of the picture's width that the grid takes up. The bank has the rest.
pub const grid_share = 0.74

pub data Scene {
  basin: Basin,
  fronts: List<Front>,
  splashes: List<Splash>,
  aim: Touch?,
  hinted: Square?,
  unrest: F64,
  time: F64,
}

// The bank takes too long to paint at every frame, so it's kept on a canvas of its own.
pub fn paint_backdrop(pen: Pen, basin: Basin) {
  start_picture(pen, basin)
  paint_bank(pen, basin)
}

pub fn paint(pen: Pen, scene: Scene, backdrop: HTMLCanvasElement) {
  swells = scene.fronts.map(it => Swell { at: it.tip, height: F64(it.height) * it.opacity })
  moon = Reflection(scene.basin, scene.unrest, scene.time, swells)
  start_picture(pen, scene.basin)
  paint_sky(pen, moon)
  paint_koi(pen, moon)
  paint_moon(pen, moon)
  paint_grid(pen, scene)
  if scene.aim is some(touch) { paint_aim(pen, scene.basin, touch) }
  for splash in scene.splashes { paint_splash(pen, splash, moon.center) }
  pen.save()
  pen.reset_transform()
  pen.draw_image(backdrop, 0, 0)
  pen.restore()
  for square in scene.basin.squares_of(:reeds) { paint_reeds(pen, square, scene.time) }
  paint_ripples(pen, scene.fronts)
  if scene.hinted is some(square) { paint_hint(pen, square, scene.time) }
  paint_fireflies(pen, moon.center, scene.time)
}

// A speck marks each square, for as long as there's something to touch.
fn paint_grid(pen: Pen, scene: Scene) {
  color = "rgb(120 165 210 / {0.8 * ramp(scene.unrest, 0.0, 0.25)})"
  for square in scene.basin.squares_of(:water) { dot(pen, center_of(square), 0.026, color) }
}

// Wipes the canvas, and scales it so that a square is one unit wide.
fn start_picture(pen: Pen, basin: Basin) {
  width = F64(pen.canvas.width)
  scale = width * grid_share / F64(basin.size)
  margin = width * (1.0 - grid_share) / 2.0
  pen.reset_transform()
  pen.clear_rect(0, 0, width, width)
  pen.set_transform(scale, 0, 0, scale, margin, margin)
  pen.line_cap = :round
  pen.line_join = :round
}
