import ./helpers { Whim, crest, game_after, garden_game, trough }
import ./place { LessonNumber, Place }
import ./pond { Pond }

fn waits(count: Int) -> List<Move> { List.filled(count, Move.wait) }

test "the timeline runs 12 beats past the last touch, or to the line's end" {
  expect last_beat(garden_game(3, [])) == 12 and last_beat(garden_game(3, waits(13))) == 13
  expect last_beat(garden_game(3, [crest(2, 2)])) == 12
  expect last_beat(garden_game(3, waits(2) + [trough(1, 3)])) == 14
  expect last_beat(garden_game(3, waits(2) + [trough(1, 3)] + waits(12))) == 15
}

test "it stops where the pond would be still, whether that's in the line or beyond it" {
  expect last_beat(garden_game(3, waits(2) + [trough(1, 3), crest(3, 1)])) == 4
  var game = garden_game(6, waits(3) + [trough(2, 2)])
  expect last_beat(game) == 5 and not game.is_won()
  game.seek(9)
  expect game.beat() == 5 and game.is_won() and last_beat(game) == 5
}

test "the nearest marks leave out the one at the present beat" {
  var game = garden_game(4, [:wait, trough(1, 1), :wait, :wait, crest(4, 3)])
  expect marks_on(game.line) == [Mark { beat: 1, wave: :trough }, Mark { beat: 4, wave: :crest }]
  (beat, earlier, later) =
    each<(Int, Int?, Int?)>((0, none, 1), (1, none, 4), (2, 1, 4), (4, 1, none), (5, 4, none))
  game.seek(beat)
  expect earlier_mark(game) == earlier and later_mark(game) == later
}

// The rules for a game's line in README.md, with every position played by hand from the start.
data Model { pond: Pond, played: List<Move> = [], remembered: List<Move> = [] }

fn Model.make(edit self, move: Move) {
  var game = game_after(@pond, @played)
  if not game.play(move) { return }
  @played.push(move)
  if @remembered.first() == move { _ = @remembered.remove(0) } else { @remembered.clear() }
}

fn Model.choose(edit self, beat: Int) {
  while @played.size > beat { @remembered.insert(0, @played.remove(@played.size - 1)) }
  for _ in @played.size..beat { @make(copy @remembered.first() else :wait) }
}

fn Model.remove_touch(edit self) {
  if @remembered.first() is not some(:touch(_)) { return }
  @remembered[0] = :wait
  for count in 1..@remembered.size {
    if game_after(@pond, @played + @remembered[..count]).is_won() {
      return @remembered.truncate(count)
    }
  }
}

fn Model.end(self) -> Int {
  line = @played + @remembered
  var end = 12
  for beat, move in line {
    if move != :wait { end = beat + 12 }
  }

  var game = game_after(@pond, line)
  for _ in line.size..end { _ = game.play(:wait) }
  game.beat()
}

// Following the pond's own way is how a generated game gets to be won.
type Step = make(Whim) | follow_the_way(beats: u8) | choose(beat: u8) | remove(mark: u8)

test "any moves, jumps and removals leave what a plain model does" (
  number: LessonNumber,
  steps: List<Step>,
) {
  set_time_limit(120s)
  pond = Place.garden(number).pond()
  var game = Game(pond), model = Model { pond }
  for step in steps {
    match step {
      :make(whim) => {
        _ = game.play(whim.move())
        model.make(whim.move())
      }
      :follow_the_way(beats) => {
        game.seek(0)
        model.choose(0)
        for move in pond.way[..pond.way.size - Int(beats) % 3] {
          expect game.play(move)
          model.make(move)
        }
      }
      :choose(wish) => {
        (beat, end) = (Int(wish) % (last_beat(game) + 1), last_beat(game))
        game.seek(beat)
        model.choose(beat)

        // If the end moved, the timeline would slide under a finger that's dragging along it.
        expect game.beat() == beat and last_beat(game) == end
      }
      :remove(wish) => {
        if marks_on(game.line).get(Int(wish) % 3) is some(mark) {
          game.seek(mark.beat)
          model.choose(mark.beat)
        }

        _ = game.remove_touch()
        model.remove_touch()
      }
    }

    expect game.moves() == model.played and game.remembered() == model.remembered
    expect game.water() == game_after(pond, model.played).water() and last_beat(game) == model.end()
  }
}

test "removing a stray touch from a pond's way gives the way back, whatever came after it" (
  number: LessonNumber,
  wish: u8,
  extra: u8,
) {
  set_time_limit(120s)
  pond = Place.garden(number).pond()
  beat = Int(wish) % pond.way.size
  if pond.way[beat] != :wait { return }
  stray = pond.way.first_where(move => move != :wait) else panic("the way has no touch")
  var game = game_after(pond, pond.way[..beat])
  for move in [stray] + pond.way[beat + 1..] + List.filled(Int(extra) % 3, stray) {
    _ = game.play(move)
  }

  // The stray touch may itself have won the game early.
  size = min(game.line.size, pond.way.size)
  game.seek(beat)
  expect game.remove_touch() and game.line == pond.way[..size]
}
