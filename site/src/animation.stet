// Keeps the picture's motion following the game. The game itself never sees this time.
import ./game { Arrival, Game }
import ./shapes/motion { Motion }
import ./shapes/reflection { unrest_of }

pub var motion = Motion(1.0)

pub fn follow(arrival: Arrival, game: Game) {
  match arrival {
    :made(move) => @motion.show_move(game.water_at(game.beat() - 1), move)
    :undone(move) => @motion.show_undo(game.water(), move)
    :jumped => @motion.cut()
  }
}

// Moves the picture on by a frame.
pub fn advance(game: Game, seconds: F64, is_motion_reduced: Bool) {
  unrest = unrest_of(game.water(), game.pond.start)
  if is_motion_reduced { @motion.settle(unrest) } else { @motion.advance(seconds, unrest) }
}
