// One attempt at a pond, which remembers each beat so that it can be taken back.
import ./lanes { no_way_has_fewer_touches, touches_needed, waiting_is_enough }
import ./pond { Pond }
import ./water { Move, Water, is_history, touch_count }

// `waters` has the water at the start, and then after each move. Nothing but a move changes it, and
// no move is made once it's still.
pub type Game { pub readonly pond: Pond, pub readonly moves: List<Move>, waters: List<Water> }
  claim @waters.size == @moves.size + 1 and identical(@waters[0], @pond.start)
  claim every beat in 0..@moves.size {
    not @waters[beat].is_still()
      and @waters[beat].allows(@moves[beat])
      and identical(@waters[beat + 1], @waters[beat].after(@moves[beat]))
  }
  claim is_history(@waters, @moves)

pub fn Game.new(take pond: Pond) -> Game {
  claim identical(result.pond, pond) and result.moves.is_empty() and not result.is_won()

  Game { waters: [pond.start], pond, moves: [] }
}

// The game after these moves, or none if the rules refuse one of them.
pub fn Game.replay(pond: Pond, moves: [Move]) -> Game? {
  claim if result is some(game) { identical(game.pond, pond) and game.moves == moves }

  // Any game comes back from its own pond and moves, with the same water at every beat.
  claim every played: Game {
    if identical(played.pond, pond) and played.moves == moves { identical(result, some(played)) }
  }

  var game = Game(pond)
  for beat, move in moves {
    invariant identical(game.pond, pond) and game.moves == moves[..beat]
    invariant every played: Game {
      if identical(played.pond, pond) and played.moves == moves {
        every earlier in 0..=beat { identical(game.waters[earlier], played.waters[earlier]) }
      }
    }

    if not game.play(move) { return none }
  }

  game
}

pub fn Game.beat(self) -> Int { @moves.size }

pub fn Game.touches(self) -> Int { touch_count(@moves) }

pub fn Game.water_at(self, beat: Int) -> read Water {
  require 0 <= beat <= @beat()

  @waters[beat]
}

pub fn Game.water(self) -> read Water { @waters[@moves.size] }

pub fn Game.is_won(self) -> Bool {
  claim result == (@water().ripples.size == 0)

  @water().is_still()
}

pub fn Game.is_unfinished(self) -> Bool { @beat() > 0 and not @is_won() }

// Returns false, and lets no time pass, for a touch on dry ground or a move after the pond is won.
pub fn Game.play(edit self, move: Move) -> Bool {
  claim result == (not old @is_won() and old @water().allows(move))
  claim if result { @moves == old @moves + [move] } else { identical(self, old self) }
  claim if result { identical(@water(), old @water().after(move)) }
  claim identical(@pond, old @pond)

  if @is_won() or not @water().allows(move) { return false }
  @waters.push(@water().after(move))
  @moves.push(move)
  true
}

// Takes back every move since an earlier beat.
pub fn Game.rewind(edit self, beat: Int) {
  require 0 <= beat <= @beat()
  claim @moves == old @moves[..beat] and identical(@water(), old @water_at(beat))
  claim identical(@pond, old @pond)

  @moves.truncate(beat)
  @waters.truncate(beat + 1)
}

// What the page says of a game in par is true: it can't be done in fewer.
pub proof fn par_is_never_beaten(game: Game) {
  require game.is_won()
  claim game.touches() >= game.pond.par()

  no_way_has_fewer_touches(game.waters, game.moves)
}

// "You need only wait" is true whenever the bound is 0, and at no other time. A player who waits
// from then on wins within twice as many beats as the pond is wide.
pub proof fn waiting_wins_when_no_touch_is_needed(game: Game, beat: Int) {
  require 0 <= beat <= game.beat() and every move in game.moves[beat..] { move == :wait }

  spec water = game.water_at(beat)
  claim if game.is_won() { touches_needed(water) == 0 }
  claim if touches_needed(water) == 0 and game.beat() - beat >= 2 * water.basin.size {
    game.is_won()
  }

  if game.is_won() {
    no_way_has_fewer_touches(game.waters[beat..], game.moves[beat..])
  }

  if touches_needed(water) == 0 and game.beat() - beat >= 2 * water.basin.size {
    waiting_is_enough(game.waters[beat..], game.moves[beat..])
  }
}
