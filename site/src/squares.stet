// The hidden grid, which lies over the canvas. It takes the touches, and tells a screen reader what
// is on each square.
import ./aim
import ./basin { Square }
import ./keys
import ./paint/scene { grid_share }
import ./play
import ./words

pub view Squares() {
  live size = play.game.water().basin.size

  <div
    on.mousedown.prevent={}
    class="squares"
    role="grid"
    aria-label="The pond"
    style.inset="{50.0 * (1.0 - grid_share)}%"
  >
    for y in 0..@size {
      <div role="row">
        for x in 0..@size { <Cell square={Square { x, y }}/> }
      </div>
    }
  </div>
}

// The second half of a double click is ignored, since it would waste a touch. So is a key's repeat.
view Cell(square: Square) {
  // A contextmenu event doesn't say whether it's one of those, but the press before it does.
  var is_repeat = false

  fn touch(is_swapped: Bool) {
    play.touch(square, if is_swapped { aim.chosen_wave.opposite() } else { aim.chosen_wave })
  }

  <div
    role="gridcell"
    id="square-{square.x}-{square.y}"
    tabindex={if square == aim.cursor { 0 } else { -1 }}
    class.open={play.can_touch(square)}
    aria-label={words.describe(play.game.water(), square)}
    on.click={if event.click_count <= 1 { touch(event.shift) }}
    on.contextmenu.prevent={if not @is_repeat { touch(true) }}
    on.pointerdown={@is_repeat = false}
    on.mousedown={@is_repeat = event.click_count > 1}
    on.keydown={
      @is_repeat = event.repeat
      if event.key == "Enter" and not event.repeat and not keys.is_left_to_browser(event) {
        touch(event.shift)
      }
    }
    on.pointerenter={if not event.touch { aim.point_at(square) }}
    on.pointerleave={aim.leave(square)}
    on.focus={aim.focus_on(square)}
    on.blur={aim.leave(square)}
  ></div>
}
