import ../garden { lessons }
import ../helpers { crest, played, trough }

fn ring() -> Water { played(lessons[0].pond.start, [:wait, :wait]) }

fn run(edit motion: Motion, frames: Int, unrest: F64) {
  for _ in 0..frames { motion.advance(1.0 / 60.0, unrest) }
}

test "the moon isn't whole until the last ripples have faded, and then it soon is" {
  var motion = Motion(least_unrest)
  still = ring().after(trough(2, 2))
  motion.show_move(ring(), trough(2, 2))
  while not motion.fronts(still).is_empty() {
    expect motion.unrest > 0.0
    run(edit motion, 1, 0.0)
  }

  run(edit motion, 90, 0.0)
  expect motion.unrest == 0.0 and motion.splashes.is_empty()
}

test "taking back the last touch breaks the moon in the next frame" {
  var motion = Motion(0.0)
  motion.show_undo(ring(), trough(2, 2))
  run(edit motion, 1, 1.0)
  expect motion.unrest >= least_unrest
  run(edit motion, 30, 1.0)
  expect motion.fronts(ring()) == fronts.at_rest(ring())
}

test "a splash sparkles only where a ripple was canceled" {
  var motion = Motion(1.0)
  for move in [trough(2, 2), crest(2, 2), trough(1, 1)] { motion.show_move(ring(), move) }
  expect motion.splashes.map(splash => splash.canceled.size) == [4, 0, 0]
}
