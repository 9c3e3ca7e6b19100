import ./helpers { crest, garden_game, played, trough }
import ./hint { hint_for }
import ./water { Move }

fn expect_true_advice(place: Place, game: Game) {
  is_waiting_enough = played(game.water(), List.filled(14, Move.wait)).is_still()
  for hint in [none, some(hint_for(game))] {
    expect remark(place, game, hint).contains("You need only wait") == is_waiting_enough
  }
}

test "the page says to wait just when waiting would do it, before and after a stray touch" (
  place: Place,
  stray_beat: u8,
  stray_square: u8,
) {
  set_time_limit(120s)
  var game = Game(place.pond())
  way = copy game.pond.way
  for move in way {
    expect_true_advice(place, game)
    expect game.play(move)
  }

  expect remark(place, game, none).contains("It can’t be done in fewer.")

  // The stray touch takes the place of one of the way's moves.
  game.seek(Int(stray_beat) % way.size)
  squares = game.water().basin.squares_of(:water)
  square = squares[Int(stray_square) % squares.size]
  for move in [crest(square.x, square.y)] + way[game.beat() + 1..] {
    if game.play(move) and not game.is_won() { expect_true_advice(place, game) }
  }
}

test "a player who's over par is told when waiting is enough, and then that par is lower" {
  // In this pond the ring closes again every five beats.
  pause = List.filled(4, Move.wait)
  moves = [:wait, :wait, :wait, crest(2, 2)] + pause + [trough(2, 2)] + pause + [trough(2, 2)]
  var game = garden_game(6, moves)
  expect remark(:garden(6), game, none).ends_with("You need only wait.")
  expect game.play(:wait)
  expect remark(:garden(6), game, none) == "The moon is whole, in 3 touches. It can be done in 1."
}
