import ./helpers { crest, garden_game, trough }
import ./water { Move }

test "a pond keeps its best score, and a game that isn't won has none" {
  // A ring in the middle of this pond closes again every five beats.
  pause = List.filled(4, Move.wait)
  in_par = garden_game(1, [:wait, :wait, trough(2, 2)])
  over_par =
    garden_game(1, [:wait, :wait, crest(2, 2)] + pause + [trough(2, 2)] + pause + [trough(2, 2)])
  var progress = Progress()
  progress.record("1", garden_game(1, [:wait]))
  expect progress.best("1") is none and progress.first_never_stilled() == Place.garden(1)
  progress.record("1", over_par)
  expect progress.best("1") == 3 and progress.first_never_stilled() == Place.garden(2)
  progress.record("1", in_par)
  progress.record("1", over_par)
  expect progress.best("1") == 1
}

test "only par earns a full moon" {
  expect [phase_for(none, 3), phase_for(4, 3), phase_for(3, 3)] == [:dark, :half, :full]
}
