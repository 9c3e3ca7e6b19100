import ./basin { Basin, Course, Direction, Square }
import ./game { Game }
import ./place { Place }
import ./pond { Pond }
import ./water { Move, Touch, Water }

pub fn basin_of(drawing: Str) -> Basin { Basin.parse(drawing) else panic("that isn't a basin") }

pub fn course(x: Int, y: Int, direction: Direction) -> Course {
  Course { square: Square { x, y }, direction }
}

pub fn crest(x: Int, y: Int) -> Move { :touch(Touch { square: Square { x, y }, wave: :crest }) }

pub fn trough(x: Int, y: Int) -> Move { :touch(Touch { square: Square { x, y }, wave: :trough }) }

pub fn played(start: Water, moves: [Move]) -> Water {
  var water = start
  for move in moves { water = water.after(move) }
  water
}

// The test fails if the rules refuse any of the moves.
pub fn game_after(pond: Pond, moves: [Move]) -> Game {
  var game = Game(pond)
  for move in moves { expect game.play(move) }
  game
}

pub fn garden_game(number: Int, moves: [Move]) -> Game {
  game_after(Place.garden(number).pond(), moves)
}

// A small basin that has every kind of ground.
pub fn mixed_basin() -> Basin { basin_of("# . . .\n. . O .\n. . . |\n. . . .") }

pub type Coordinate = Int where 0 <= it <= 3

// A move that a test generates for the mixed basin.
pub type Whim = wait | crest(Coordinate, Coordinate) | trough(Coordinate, Coordinate)

pub fn Whim.move(self) -> Move {
  match self {
    :wait => :wait
    :crest(x, y) => crest(x, y)
    :trough(x, y) => trough(x, y)
  }
}

// The moves among these that the mixed basin allows.
pub fn allowed_moves(whims: [Whim]) -> List<Move> {
  water = Water.still(mixed_basin())
  whims.map(whim => whim.move()).filter(move => water.allows(move))
}
