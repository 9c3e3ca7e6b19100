// Grows a new pond from a seed. The same seed must always give the same pond, since addresses and
// saved scores name ponds by their seeds. So any change to what's drawn here, or in what order,
// breaks those, and only the draws that `random` promises to keep between releases are used.
import random { Rng }
import ./basin { Basin, Course, Direction, Square }
import ./lanes { is_lasting }
import ./pond { Pond }
import ./water { Move, Touch, Water, Wave }

// A tangle is a touch whose ring is missing a ripple, because a later touch shares it.
pub data Recipe { size: Int, stones: Int, reeds: Int, touches: Int, tangles: Int }

pub table Depth | label: Str   | recipe: Recipe {
  shallow       | "Shallow"    | Recipe { size: 6, stones: 2, reeds: 1, touches: 3, tangles: 0 }
  deep          | "Deep"       | Recipe { size: 7, stones: 3, reeds: 1, touches: 4, tangles: 1 }
  bottomless    | "Bottomless" | Recipe { size: 7, stones: 4, reeds: 2, touches: 6, tangles: 3 }
}

// Ponds are drawn at random until one can be built, and has the right tangles.
pub fn grow(recipe: Recipe, seed: Int) -> Pond {
  var rng = random.new(seed)
  loop {
    basin = random_basin(recipe, edit rng)
    if not has_room_everywhere(basin) { continue }
    pond = Pond.build(basin, random_moves(basin, recipe, edit rng)) else continue
    if tangle_count(pond) == recipe.tangles { return pond }
  }
}

fn random_basin(recipe: Recipe, edit rng: Rng) -> Basin {
  var basin = Basin.rounded(recipe.size)
  shore = basin.squares_of(:water).filter(square => steps_from_edge(basin, square) == 0)
  for square in rng.sample(shore, recipe.reeds) { basin.place(:reeds, square) }

  // Stones stand off the shore, but clear of the middle, where the moon's reflection lies.
  shallows = basin.squares_of(:water).filter(square => steps_from_edge(basin, square) == 1)
  for square in rng.sample(shallows, recipe.stones) { basin.place(:stone, square) }
  basin
}

fn steps_from_edge(basin: Basin, square: Square) -> Int {
  min(min(square.x, square.y), basin.size - 1 - max(square.x, square.y))
}

// Whether no square is walled in on three sides, where its ripples would be hard to read.
fn has_room_everywhere(basin: Basin) -> Bool {
  basin.squares_of(:water).all(square => {
    Direction.all.count(direction => basin.is_water(square.neighbor(direction))) >= 2
  })
}

// The touches are tried on still water as they're chosen. One that cancels a ripple there will
// share that ripple in the finished pond, and so make a tangle.
fn random_moves(basin: Basin, recipe: Recipe, edit rng: Rng) -> List<Move> {
  var moves: List<Move> = [:wait]
  var trial = Water.still(basin)
  for _ in 0..recipe.touches {
    waits = List.filled(rng.below(3), Move.wait)
    for wait in waits { trial = trial.after(wait) }
    wants_tangle = rng.below(recipe.touches) < recipe.tangles
    touch = (if wants_tangle { canceling_touch(trial, edit rng) } else { none })
      else random_touch(basin, edit rng)
    trial = trial.after(:touch(touch))
    moves += waits + [:touch(touch)]
  }

  moves
}

fn canceling_touch(water: Water, edit rng: Rng) -> Touch? {
  course = try one_of(water.ripples.keys(), edit rng)
  Touch { square: course.square, wave: Wave.canceling(water.height(course)) }
}

fn random_touch(basin: Basin, edit rng: Rng) -> Touch {
  square = one_of(basin.squares_of(:water), edit rng) else panic("a recipe leaves some water")
  Touch { square, wave: if rng.float() < 0.5 { :crest } else { :trough } }
}

fn one_of<T: Copy>(items: [T], edit rng: Rng) -> T? {
  if items.is_empty() { none } else { items[rng.below(items.size)] }
}

fn tangle_count(pond: Pond) -> Int {
  var water = pond.start, count = 0
  for move in pond.way {
    if move is :touch(touch) and leaves_lasting_ripple(water, touch) { count += 1 }
    water = water.after(move)
  }

  count
}

fn leaves_lasting_ripple(water: Water, touch: Touch) -> Bool {
  Direction.all.any(direction => {
    course = Course { square: touch.square, direction }
    is_lasting(water.basin, course) and water.height(course) * touch.wave.height >= 0
  })
}
