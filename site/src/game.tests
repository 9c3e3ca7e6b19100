import ./helpers { crest, garden_game, trough }

test "waits are counted as beats, but not as touches" {
  game = garden_game(1, [:wait, crest(1, 1), :wait])
  expect game.beat() == 3 and game.touches() == 1
}

test "a game is won by the right touch on the right beat, and then takes no more moves" {
  expect not garden_game(1, [:wait, trough(2, 2)]).is_won()
  expect not garden_game(1, [:wait, :wait, crest(2, 2)]).is_won()
  var game = garden_game(1, [:wait, :wait, trough(2, 2)])
  expect game.is_won()
  expect not game.play(:wait) and not game.play(crest(1, 1)) and game.beat() == 3
}

test "a touch on the bank takes no time" {
  var game = garden_game(1, [])
  expect not game.play(crest(0, 0)) and game.beat() == 0
}

test "going back leaves a game as if the later moves were never made, but remembers them" {
  var game = garden_game(1, [:wait, crest(1, 1), trough(3, 2)])
  game.seek(1)
  expect game.moves() == [:wait] and game.water() == garden_game(1, [:wait]).water()
  expect game.touches() == 0 and game.remembered() == [crest(1, 1), trough(3, 2)]
}

test "the same move keeps the rest, a refused one forgets nothing, and any other forgets all" {
  var game = garden_game(1, [:wait, crest(1, 1), trough(3, 2)])
  game.seek(0)
  expect game.play(:wait) and not game.play(crest(0, 0))
  expect game.remembered() == [crest(1, 1), trough(3, 2)]
  other = each(Move.wait, trough(1, 1), crest(1, 2), trough(3, 2))
  expect game.play(other) and game == garden_game(1, [:wait, other])
}

test "a win that has been taken back isn't a win until it's made again" {
  var game = garden_game(1, [:wait, :wait, trough(2, 2)])
  game.seek(2)
  expect not game.is_won()
  expect game.play(trough(2, 2)) and game.is_won()
}

test "removing a touch leaves a wait, and the later moves make their water without it" {
  var game = garden_game(1, [crest(2, 1), crest(1, 1), :wait, trough(3, 2)])
  game.seek(1)
  expect game.remove_touch() and game.moves() == [crest(2, 1)]
  expect game.remembered() == [:wait, :wait, trough(3, 2)]
  game.seek(4)
  expect game == garden_game(1, [crest(2, 1), :wait, :wait, trough(3, 2)])
}

test "nothing is removed if a wait is next, or if nothing is remembered" {
  var game = garden_game(1, [crest(1, 1), :wait, trough(3, 2)])
  game.seek(each(1, 3))
  before = copy game
  expect not game.is_touch_next() and not game.remove_touch() and game == before
}

test "a line that's stilled early once a touch is removed ends there, and isn't won yet" {
  var game = garden_game(1, [crest(1, 1), :wait, trough(2, 2), :wait, crest(3, 3)])
  game.seek(0)
  expect game.remove_touch() and game.line == [:wait, :wait, trough(2, 2)]
  expect not game.is_won() and game.water_at_end().is_still()
}
