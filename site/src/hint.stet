// Finds the next step toward stilling a pond in par, from wherever the player has got to.
import ./game { Game }
import ./lanes { least_touches, touches_needed }
import ./water { Touch, Water, Wave, touch_count }

// A hint never asks for a longer wait than this, and a search tries only so many touches, so that
// the page doesn't stall. What it misses is covered by going back to the pond's own way.
const longest_wait = 8
const most_tries = 800

pub type Hint = touch_at(touch: Touch, beat: Int) | only_wait | go_back(beat: Int)

pub fn hint_for(game: Game) -> Hint {
  claim (result == :only_wait) == (touches_needed(game.water()) == 0)
  claim if result is :touch_at(_, beat) { beat >= game.beat() }
  claim if result is :go_back(beat) { 0 <= beat <= game.beat() }

  if least_touches(game.water()) == 0 { return :only_wait }
  if next_touch(game, game.beat()) is some(hint) { return hint }

  // Keep as many of the player's touches as can still lead to par.
  strayed_at = beats_on_the_way(game)
  for beat in reverse strayed_at + 1..beats_within_par(game) {
    if game.moves()[beat - 1] is :touch(_) and next_touch(game, beat) is not none {
      return :go_back(beat)
    }
  }

  :go_back(strayed_at)
}

// Nothing leads to par once the player is over it, so a long game needn't be searched past here.
fn beats_within_par(game: Game) -> Int {
  var spare = game.pond.par()
  for beat, move in game.moves() {
    if move is :touch(_) { spare -= 1 }
    if spare < 0 { return beat + 1 }
  }

  game.beat()
}

// How long the game has followed the way that its pond was built from.
fn beats_on_the_way(game: Game) -> Int {
  var beat = 0
  while beat < game.beat() and game.pond.way.get(beat) == game.moves()[beat] { beat += 1 }
  beat
}

// A touch that leads to par from the game as it was at `beat`.
fn next_touch(game: Game, beat: Int) -> Hint? {
  if beat <= beats_on_the_way(game) {
    for later in beat..game.pond.way.size {
      if game.pond.way[later] is :touch(touch) { return :touch_at(touch, later) }
    }
  }

  var tries = most_tries
  search(game.water_at(beat), beat, game.pond.par() - touch_count(game.moves()[..beat]), edit tries)
}

fn search(take water: Water, from: Int, touches_left: Int, edit tries: Int) -> Hint? {
  claim if result is some(hint) { hint is :touch_at(_, beat) and beat >= from }

  if least_touches(water) > touches_left { return none }
  for beat in from..=from + longest_wait {
    for touch in promising_touches(water) {
      if tries == 0 { return none }
      tries -= 1
      next = water.after(:touch(touch))
      if least_touches(next) == 0
          or search(next, beat + 1, touches_left - 1, edit tries) is not none {
        return :touch_at(touch, beat)
      }
    }

    water = water.advanced()
  }

  none
}

// The touches that would cancel at least two ripples, with those that cancel the most first.
fn promising_touches(water: Water) -> List<Touch> {
  var counts = Map<Touch, Int>()
  for course, height in water.ripples {
    counts.get_or_insert(Touch { square: course.square, wave: Wave.canceling(height) }, 0) += 1
  }

  counts.keys().filter(touch => counts[touch] >= 2).sorted_by(touch => -counts[touch])
}
