import ./garden { lessons }
import ./helpers { crest, trough }

fn first_pond_after(moves: [Move]) -> Game {
  var game = Game(lessons[0].pond)
  for move in moves { expect game.play(move) }
  game
}

test "waits are counted as beats, but not as touches" {
  game = first_pond_after([:wait, crest(1, 1), :wait])
  expect game.beat() == 3 and game.touches() == 1
}

test "a game is won by the right touch on the right beat, and then takes no more moves" {
  expect not first_pond_after([:wait, trough(2, 2)]).is_won()
  expect not first_pond_after([:wait, :wait, crest(2, 2)]).is_won()
  var game = first_pond_after([:wait, :wait, trough(2, 2)])
  expect game.is_won()
  expect not game.play(:wait) and not game.play(crest(1, 1)) and game.beat() == 3
}

test "a touch on the bank takes no time" {
  var game = first_pond_after([])
  expect not game.play(crest(0, 0)) and game.beat() == 0
}

test "going back leaves a game as if the later moves were never made, but remembers them" {
  var game = first_pond_after([:wait, crest(1, 1), trough(3, 2)])
  game.seek(1)
  expect game.moves() == [:wait] and game.water() == first_pond_after([:wait]).water()
  expect game.touches() == 0 and game.remembered() == [crest(1, 1), trough(3, 2)]
}

test "the same move keeps the rest, a refused one forgets nothing, and any other forgets all" {
  var game = first_pond_after([:wait, crest(1, 1), trough(3, 2)])
  game.seek(0)
  expect game.play(:wait) and not game.play(crest(0, 0))
  expect game.remembered() == [crest(1, 1), trough(3, 2)]
  other = each(Move.wait, trough(1, 1), crest(1, 2), trough(3, 2))
  expect game.play(other) and game == first_pond_after([:wait, other])
}

test "a win that has been taken back isn't a win until it's made again" {
  var game = first_pond_after([:wait, :wait, trough(2, 2)])
  game.seek(2)
  expect not game.is_won()
  expect game.play(trough(2, 2)) and game.is_won()
}

test "removing a touch leaves a wait, and the later moves make their water without it" {
  var game = first_pond_after([crest(2, 1), crest(1, 1), :wait, trough(3, 2)])
  game.seek(1)
  expect game.remove_touch() and game.moves() == [crest(2, 1)]
  expect game.remembered() == [:wait, :wait, trough(3, 2)]
  game.seek(4)
  expect game == first_pond_after([crest(2, 1), :wait, :wait, trough(3, 2)])
}

test "nothing is removed if a wait is next, or if nothing is remembered" {
  var game = first_pond_after([crest(1, 1), :wait, trough(3, 2)])
  game.seek(each(1, 3))
  before = copy game
  expect not game.is_touch_next() and not game.remove_touch() and game == before
}

test "a line that's stilled early once a touch is removed ends there, and isn't won yet" {
  var game = first_pond_after([crest(1, 1), :wait, trough(2, 2), :wait, crest(3, 3)])
  game.seek(0)
  expect game.remove_touch() and game.line == [:wait, :wait, trough(2, 2)]
  expect not game.is_won() and game.water_at_end().is_still()
}
