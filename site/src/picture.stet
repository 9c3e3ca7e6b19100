// The canvas, which is painted afresh at each frame in which something has moved.
import browser
import ./aim
import ./animation
import ./coach
import ./paint/scene { Scene }
import ./play
import ./water { Touch }

// More pixels than this cost time, and nobody would see them.
const most_pixels = 1600

// Most of a game is spent thinking, when half as many frames look the same and spare the battery.
const idle_frame_ms = 28.0

// A browser wipes a canvas when its graphics restart, as they may after the device has slept.
var is_wiped = false

pub view Picture() {
  <canvas
    role="img"
    aria-label={if play.game.is_won() { "The moon is whole" } else { "The moon is in pieces" }}
    on.mount={await animate(element)}
  ></canvas>
}

fn animate(canvas: HTMLCanvasElement) {
  backdrop = document.create_element("canvas")
  pen = canvas.get_context("2d") else return
  backdrop_pen = backdrop.get_context("2d") else return
  for surface in [canvas, backdrop] { surface.on_contextrestored(_ => @is_wiped = true) }
  var painted: Scene? = none
  var last_frame: F64? = none
  loop {
    now = await Window.next_frame()
    if last_frame is some(last) and now - last < idle_frame_ms and animation.motion.is_idle() {
      continue
    }

    // A hidden tab gets no frames, so a long gap counts as a short one.
    seconds = min(now - (last_frame else now), 250.0) / 1000.0
    last_frame = now
    animation.advance(play.game, seconds, Window.matches_media("(prefers-reduced-motion: reduce)"))

    next = current_scene()
    pixels = (F64(canvas.client_width) * window.device_pixel_ratio).to_int_clamped(1, most_pixels)
    if @is_wiped or painted?.basin != next.basin or pixels != canvas.width {
      @is_wiped = false
      resize(canvas, pixels)
      resize(backdrop, pixels)
      scene.paint_backdrop(backdrop_pen, next.basin)
      painted = none
    }

    if painted != next { scene.paint(pen, next, backdrop) }
    painted = next
  }
}

fn current_scene() -> Scene {
  Scene {
    basin: play.game.water().basin,
    fronts: animation.motion.fronts(play.game.water()),
    splashes: animation.motion.splashes,
    aim: aimed_touch(),
    hinted: coach.hinted_square,
    unrest: animation.motion.unrest,
    time: animation.motion.time,
  }
}

fn aimed_touch() -> Touch? {
  square = try aim.target
  if play.can_touch(square) { Touch { square, wave: aim.chosen_wave } } else { none }
}

fn resize(canvas: HTMLCanvasElement, pixels: Int) {
  canvas.width = pixels
  canvas.height = pixels
}
