// The touch that the player is lining up: its wave, and the square that the mouse or the arrow keys
// are pointing at.
import ./basin { Direction, Square }
import ./play
import ./water { Wave }

pub var chosen_wave = Wave.trough
pub var target: Square? = none

// The one square that Tab stops on. It's kept inside the grid when a smaller pond is opened.
var last_focused = Square { x: 2, y: 2 }
pub live cursor = within_pond(@last_focused)

fn within_pond(square: Square) -> Square {
  last = play.game.water().basin.size - 1
  Square { x: square.x.clamp(0, last), y: square.y.clamp(0, last) }
}

pub fn choose_wave(wave: Wave) { @chosen_wave = wave }

pub fn point_at(square: Square) { @target = square }

pub fn leave(square: Square) {
  if @target == square { @target = none }
}

pub fn focus_on(square: Square) {
  @last_focused = square
  @target = square
}

pub fn move_cursor(direction: Direction) {
  next = within_pond(@cursor.neighbor(direction))
  focus_on(next)
  Window.focus("square-{next.x}-{next.y}")
}
