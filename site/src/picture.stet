// The canvas, which is painted afresh at every frame.
import browser
import ./basin { Basin }
import ./paint/scene { Scene }
import ./play
import ./shapes/fronts
import ./shapes/reflection { unrest_of }

// More pixels than this cost time, and nobody would see them.
const most_pixels = 1600

pub view Picture() {
  <canvas
    role="img"
    aria-label={if play.game.is_won() { "The moon is whole" } else { "The moon is in pieces" }}
    on.mount={await animate(element)}
  ></canvas>
}

fn animate(canvas: HTMLCanvasElement) {
  backdrop = document.create_element("canvas")
  pen = canvas.get_context("2d") else return
  backdrop_pen = backdrop.get_context("2d") else return
  var painted: (Basin, Int)? = none
  loop {
    now = await Window.next_frame()
    water = play.game.water()
    pixels = (F64(canvas.client_width) * window.device_pixel_ratio).to_int_clamped(1, most_pixels)
    if painted != (water.basin, pixels) {
      resize(canvas, pixels)
      resize(backdrop, pixels)
      scene.paint_backdrop(backdrop_pen, water.basin)
      painted = (water.basin, pixels)
    }

    scene.paint(
      pen,
      Scene {
        basin: water.basin,
        fronts: fronts.at_rest(water),
        unrest: unrest_of(water, play.game.pond.start),
        time: now / 1000.0,
      },
      backdrop,
    )
  }
}

fn resize(canvas: HTMLCanvasElement, pixels: Int) {
  canvas.width = pixels
  canvas.height = pixels
}
