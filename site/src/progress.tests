import ./garden { lessons }
import ./helpers { crest, trough }
import ./water { Move }

fn first_pond_after(moves: [Move]) -> Game {
  var game = Game(lessons[0].pond)
  for move in moves { expect game.play(move) }
  game
}

test "a pond keeps its best score, and an unfinished game has none" {
  // A ring in the middle of this pond closes again every five beats.
  pause = List.filled(4, Move.wait)
  in_par = first_pond_after([:wait, :wait, trough(2, 2)])
  over_par =
    first_pond_after([:wait, :wait, crest(2, 2)] + pause + [trough(2, 2)] + pause + [trough(2, 2)])
  var progress = Progress()
  progress.record("1", first_pond_after([:wait]))
  expect progress.best("1") is none and progress.first_unfinished() == Place.garden(1)
  progress.record("1", over_par)
  expect progress.best("1") == 3 and progress.first_unfinished() == Place.garden(2)
  progress.record("1", in_par)
  progress.record("1", over_par)
  expect progress.best("1") == 1
}

test "only par earns a full moon" {
  expect [phase_for(none, 3), phase_for(4, 3), phase_for(3, 3)] == [:dark, :half, :full]
}
