// One attempt at a pond, which remembers each beat so that it can be taken back and made again.
import ./lanes { no_way_has_fewer_touches, touches_needed, waiting_is_enough }
import ./pond { Pond }
import ./water { Move, Water, is_history, touch_count }

// `line` has the moves that were played before the `present` beat, and then those that were taken
// back. `waters` has the water at the start, and then after each move of the line. Nothing but a
// move changes it, and no move is made once it's still.
pub type Game {
  pub readonly pond: Pond,
  pub readonly line: List<Move>,
  waters: List<Water>,
  present: Int,
}
  claim 0 <= @present <= @line.size
  claim @waters.size == @line.size + 1 and identical(@waters[0], @pond.start)
  claim every beat in 0..@line.size {
    not @waters[beat].is_still()
      and @waters[beat].allows(@line[beat])
      and identical(@waters[beat + 1], @waters[beat].after(@line[beat]))
  }
  claim is_history(@waters, @line)

// How a game came to the position that it's in. A jump is any way that isn't one move.
pub type Arrival = made(Move) | undone(Move) | jumped

pub fn Game.new(take pond: Pond) -> Game {
  claim identical(result.pond, pond) and result.line.is_empty() and not result.is_won()

  Game { waters: [pond.start], pond, line: [], present: 0 }
}

// The game at a beat of this line, or none if the rules refuse any of the line's moves.
pub fn Game.replay(pond: Pond, line: [Move], present: Int) -> Game? {
  require 0 <= present <= line.size
  claim if result is some(game) {
    identical(game.pond, pond) and game.line == line and game.beat() == present
  }

  // Any game comes back from its own pond, line and beat, with the same water at every beat.
  claim every played: Game {
    if identical(played.pond, pond) and played.line == line and played.beat() == present {
      identical(result, some(played))
    }
  }

  var game = Game(pond)
  for beat, move in line {
    invariant identical(game.pond, pond) and game.line == line[..beat] and game.present == beat
    invariant every played: Game {
      if identical(played.pond, pond) and played.line == line {
        every earlier in 0..=beat { identical(game.waters[earlier], played.waters[earlier]) }
      }
    }

    if not game.play(move) { return none }
  }

  game.seek(present)
  game
}

pub fn Game.beat(self) -> Int { @present }

// The moves that have been played. Only these count in the figures, hints and scores.
pub fn Game.moves(self) -> [Move] { @line[..@present] }

pub fn Game.remembered(self) -> [Move] { @line[@present..] }

pub fn Game.touches(self) -> Int { touch_count(@moves()) }

pub fn Game.water_at(self, beat: Int) -> read Water {
  require 0 <= beat <= @beat()

  @waters[beat]
}

pub fn Game.water(self) -> read Water { @waters[@present] }

// The water once the remembered moves have been made too.
pub fn Game.water_at_end(self) -> read Water { @waters[@line.size] }

pub fn Game.is_won(self) -> Bool {
  claim result == (@water().ripples.size == 0)

  @water().is_still()
}

pub fn Game.is_under_way(self) -> Bool { not @line.is_empty() and not @is_won() }

// Returns false, and lets no time pass, for a touch on dry ground or a move after the pond is won.
pub fn Game.play(edit self, move: Move) -> Bool {
  claim result == (not old @is_won() and old @water().allows(move))
  claim if result { @moves() == old @moves() + [move] } else { identical(self, old self) }
  claim if result { identical(@water(), old @water().after(move)) }
  claim identical(@pond, old @pond)

  // The next remembered move is never refused, and keeps the rest. Any other forgets them all.
  spec is_redone = old @remembered().first() == move
  claim if is_redone { result and @line == old @line }
  claim if result and not is_redone { @remembered().is_empty() }

  if @is_won() or not @water().allows(move) { return false }
  if @remembered().first() != move {
    next = @water().after(move)
    @line.truncate(@present)
    @waters.truncate(@present + 1)
    @line.push(move)
    @waters.push(next)
  }

  @present += 1
  true
}

// Going back is undoing. Going forward is redoing, and then waiting, until the pond is still.
pub fn Game.seek(edit self, beat: Int) {
  require beat >= 0
  claim @beat() == beat or (@beat() < beat and @is_won())
  claim if beat <= old @beat() {
    @moves() == old @moves()[..beat] and identical(@water(), old @water_at(beat))
  }

  // No move is lost or changed, and all that's added is the waits that it took to get here.
  claim identical(@pond, old @pond) and @line.size == max(old @line.size, @beat())
  claim every at in 0..@line.size { @line[at] == (old @line.get(at) else :wait) }

  @present = min(beat, @line.size)
  while @present < beat and not @is_won() { _ = @play(:wait) }
}

pub fn Game.is_touch_next(self) -> Bool { @remembered().first() is some(:touch(_)) }

// Turns the next remembered move into a wait. Returns false if that move isn't a touch.
pub fn Game.remove_touch(edit self) -> Bool {
  claim result == (old @line.get(@beat()) is some(:touch(_)))
  claim if result { @line.get(@beat()) == :wait } else { identical(self, old self) }

  // What has been played stays as it is, so there's no win to score.
  claim identical(@pond, old @pond) and @beat() == old @beat() and @moves() == old @moves()
  claim identical(@water(), old @water()) and not (result and @is_won())

  // No other move is changed or shifted, and none is lost unless the pond is still before its beat.
  claim every beat in 0..@line.size { beat == @beat() or old @line.get(beat) == @line[beat] }
  claim @line.size == old @line.size or @water_at_end().is_still()

  if not @is_touch_next() { return false }
  now = @present
  later: List<Move> = @line[now + 1..]
  _ = @play(:wait)
  for done, move in later {
    invariant @present == @line.size == now + 1 + done
    invariant @water().basin == (old @waters)[@present].basin

    if not @play(move) { break }
  }

  @present = now
  true
}

// How a beat was reached makes no difference, and nor does what's remembered. So a game that has
// been back and forth is just like one whose moves were made by hand.
pub proof fn only_the_moves_played_count(a: Game, b: Game) {
  require identical(a.pond, b.pond) and a.moves() == b.moves()
  claim identical(a.water(), b.water()) and a.is_won() == b.is_won()
  claim a.touches() == b.touches() and a.beat() == b.beat()

  same_water_at(a, b, a.beat())
}

proof fn same_water_at(a: Game, b: Game, beat: Int) {
  require identical(a.pond, b.pond) and a.moves() == b.moves() and 0 <= beat <= a.beat()
  decreases beat
  claim identical(a.waters[beat], b.waters[beat])

  if beat > 0 { same_water_at(a, b, beat - 1) }
}

// What the page says of a game in par is true: it can't be done in fewer.
pub proof fn par_is_never_beaten(game: Game) {
  require game.is_won()
  claim game.touches() >= game.pond.par()

  no_way_has_fewer_touches(game.waters, game.line)
}

// "You need only wait" is true whenever the bound is 0, and at no other time. A player who waits
// from then on wins within twice as many beats as the pond is wide.
pub proof fn waiting_wins_when_no_touch_is_needed(game: Game, beat: Int) {
  require 0 <= beat <= game.beat() and every move in game.moves()[beat..] { move == :wait }

  spec water = game.water_at(beat)
  claim if game.is_won() { touches_needed(water) == 0 }
  claim if touches_needed(water) == 0 and game.beat() - beat >= 2 * water.basin.size {
    game.is_won()
  }

  if game.is_won() {
    no_way_has_fewer_touches(game.waters[beat..], game.line[beat..])
  }

  if touches_needed(water) == 0 and game.beat() - beat >= 2 * water.basin.size {
    waiting_is_enough(game.waters[beat..game.beat() + 1], game.moves()[beat..])
  }
}
