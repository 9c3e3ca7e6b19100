import time { Date }
import ./basin { Square }
import ./garden { lessons }
import ./helpers { crest, garden_game, trough }
import ./place { LessonNumber, Place }
import ./pond { Pond }
import ./water { Move }
import ./wild { Depth }

fn trough_at(x: Int, y: Int, beat: Int) -> Hint {
  :touch_at(Touch { square: Square { x, y }, wave: :trough }, beat)
}

test "a player who's on the pond's way is shown its next touch" {
  expect hint_for(garden_game(1, [])) == trough_at(2, 2, 2)
  expect hint_for(garden_game(6, [:wait, :wait, :wait, trough(2, 2)])) == :only_wait
}

test "a ring that was missed is offered again when it next closes" {
  expect hint_for(garden_game(1, [:wait, :wait, :wait])) == trough_at(2, 2, 7)
}

test "a wasted touch is taken back" {
  expect hint_for(garden_game(1, [:wait, crest(1, 1), :wait])) == :go_back(1)
}

test "a good touch is kept, even though it isn't the one that the pond was built from" {
  late = List.filled(12, Move.wait) + [trough(1, 3)]
  expect hint_for(garden_game(3, late)) is :touch_at(_, 13)
  expect hint_for(garden_game(3, late + [trough(2, 2)])) == :go_back(13)
}

fn follow_hint(edit game: Game) {
  match hint_for(game) {
    :only_wait => expect game.play(:wait)
    :go_back(beat) => game.seek(beat)
    :touch_at(touch, beat) => {
      while game.beat() < beat { expect game.play(:wait) }
      expect game.play(:touch(touch))
    }
  }
}

// A player waits, touches a ripple, touches anywhere, or follows a hint.
type Step = wait | cancel(ripple: u8) | splash(place: u8, wave: Wave) | follow_hint

fn take_steps(edit game: Game, steps: [Step]) {
  for step in steps {
    if game.is_won() { return }
    courses = game.water().ripples.keys()
    squares = game.water().basin.squares_of(:water)
    match step {
      :wait => expect game.play(:wait)
      :follow_hint => follow_hint(edit game)
      :cancel(ripple) => {
        course = courses[Int(ripple) % courses.size]
        wave = Wave.canceling(game.water().height(course))
        expect game.play(:touch(Touch { square: course.square, wave }))
      }
      :splash(place, wave) =>
        expect game.play(:touch(Touch { square: squares[Int(place) % squares.size], wave }))
    }
  }
}

fn expect_hints_to_finish(pond: Pond, steps: [Step]) {
  var game = Game(pond)
  take_steps(edit game, steps)
  if game.is_won() { return }

  // Once waiting is enough, the hints let a player finish, even over par.
  is_all_but_won = least_touches(game.water()) == 0
  for _ in 0..30 {
    if not game.is_won() { follow_hint(edit game) }
  }

  expect game.is_won() and (is_all_but_won or game.touches() == game.pond.par())
}

test "whatever has been played, following the hints stills the pond in par" (
  number: LessonNumber,
  steps: List<Step>,
) {
  set_time_limit(120s)
  expect_hints_to_finish(lessons[number - 1].pond, steps)
}

test "whatever has been played, following the hints stills a wild pond in par" (
  depth: Depth,
  seed: u32,
  steps: List<Step>,
) {
  set_time_limit(120s)
  expect_hints_to_finish(Place.wild(depth, seed).pond(), steps)
}

test "whatever has been played, following the hints stills a nightly pond in par" (
  date: Date,
  steps: List<Step>,
) {
  set_time_limit(120s)
  expect_hints_to_finish(Place.night(date).pond(), steps)
}

// Random steps seldom stay near par, where the search has the most to do. This player follows some
// hints, lets the next ring slip by, and then asks afresh before every single move.
test "a player who misses a ring and then asks at every beat still finishes in par" (
  depth: Depth,
  seed: u32,
  good_touches: u8,
  missed_beats: u8,
) {
  set_time_limit(120s)
  var game = Game(Place.wild(depth, seed).pond())
  for _ in 0..Int(good_touches) % game.pond.par() { follow_hint(edit game) }
  for _ in 0..missed_beats % 16 { expect game.play(:wait) }
  for _ in 0..100 {
    if game.is_won() { break }
    if hint_for(game) is :touch_at(_, beat) and beat > game.beat() {
      expect game.play(:wait)
    } else {
      follow_hint(edit game)
    }
  }

  expect game.is_won() and game.touches() == game.pond.par()
}

test "remembered moves count for nothing in a hint" (
  number: LessonNumber,
  steps: List<Step>,
  back: u8,
) {
  set_time_limit(120s)
  var game = Game(lessons[number - 1].pond)
  take_steps(edit game, steps)
  game.seek(Int(back) % (game.beat() + 1))
  expect hint_for(game) == hint_for(garden_game(number, game.moves()))
}
