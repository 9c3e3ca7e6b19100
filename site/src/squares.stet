// The hidden grid, which lies over the canvas. It takes the touches, and tells a screen reader what
// is on each square.
import ./aim
import ./basin { Square }
import ./paint/scene { grid_share }
import ./play
import ./presses { PressableCell }
import ./words

// A click doesn't take the focus. If it did, it would move the keyboard's cursor, and Enter would
// touch that square again.
pub view Squares() {
  live size = play.game.water().basin.size

  <div
    on.mousedown.prevent={}
    class="squares"
    role="grid"
    aria-label="The pond"
    style.inset="{50.0 * (1.0 - grid_share)}%"
  >
    for y in 0..@size {
      <div role="row">
        for x in 0..@size { <Cell square={Square { x, y }}/> }
      </div>
    }
  </div>
}

view Cell(square: Square) {
  fn touch(is_swapped: Bool) {
    play.touch(square, if is_swapped { aim.chosen_wave.opposite() } else { aim.chosen_wave })
  }

  <PressableCell
    id="square-{square.x}-{square.y}"
    is_tab_stop={square == aim.cursor}
    class.open={play.can_touch(square)}
    aria-label={words.describe(play.game.water(), square)}
    on.press={touch(value)}
    on.pointerenter={if not event.touch { aim.point_at(square) }}
    on.pointerleave={aim.leave(square)}
    on.focus={aim.focus_on(square)}
    on.blur={aim.leave(square)}
  />
}
