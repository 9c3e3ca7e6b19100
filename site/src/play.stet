// The game that's being played, and everything that the player can do to it.
import ./basin { Square }
import ./game { Game }
import ./garden { lessons }
import ./water { Move, Touch, Wave }

pub var game = Game(lessons[0].pond)

// The wave that the next touch sends.
pub var finger = Wave.trough

pub fn choose(wave: Wave) { @finger = wave }

pub fn touch(square: Square, wave: Wave) { make(:touch(Touch { square, wave })) }

pub fn wait() { make(:wait) }

fn make(move: Move) { _ = @game.play(move) }

pub fn undo() {
  if @game.beat() > 0 { @game.rewind(@game.beat() - 1) }
}

pub fn start_over() { @game.rewind(0) }
