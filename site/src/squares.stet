// The hidden grid, which lies over the canvas. It takes the touches, and tells a screen reader what
// is on each square.
import ./basin { Square }
import ./paint/scene { grid_share }
import ./play
import ./words

pub view Squares() {
  live size = play.game.water().basin.size

  <div class="squares" role="grid" aria-label="The pond" style.inset="{50.0 * (1.0 - grid_share)}%">
    for y in 0..@size {
      <div role="row">
        for x in 0..@size { <Cell square={Square { x, y }}/> }
      </div>
    }
  </div>
}

view Cell(square: Square) {
  <div
    role="gridcell"
    id="square-{square.x}-{square.y}"
    class.open={play.game.water().basin.is_water(square) and not play.game.is_won()}
    aria-label={words.describe(play.game.water(), square)}
    on.click={play.touch(square, if event.shift { play.finger.opposite() } else { play.finger })}
    on.contextmenu.prevent={play.touch(square, play.finger.opposite())}
  ></div>
}
