// How far a game's timeline runs, and where its touches are.
import ./game { Game }
import ./water { Move, Water, Wave }

const beats_ahead = 12

// A touch of the line, at the beat at which it was made.
pub data Mark { beat: Int, wave: Wave }

pub fn marks_on(line: [Move]) -> List<Mark> {
  claim every mark in result {
    line.get(mark.beat) is some(:touch(touch)) and touch.wave == mark.wave
  }

  claim every beat in 0..line.size {
    if line[beat] is :touch(touch) { result.has(Mark { beat, wave: touch.wave }) }
  }

  var marks = List<Mark>()
  for beat, move in line {
    if move is :touch(touch) { marks.push(Mark { beat, wave: touch.wave }) }
  }

  marks
}

pub fn earlier_mark(game: Game) -> Int? { game.moves().find_last_where(move => move is :touch(_)) }

pub fn later_mark(game: Game) -> Int? {
  marks_on(game.line).first_where(mark => mark.beat > game.beat())?.beat
}

spec fn after_waits(water: Water, count: Int) -> Water {
  decreases max(count, 0)

  if count <= 0 { water } else { after_waits(water, count - 1).after(:wait) }
}

pub fn last_beat(game: Game) -> Int {
  claim result >= game.line.size
  claim if game.is_won() { result == game.beat() }

  // Unless the pond would be still sooner, it reaches beat 12, and 12 beats past every touch.
  spec is_cut_short = after_waits(game.water_at_end(), result - game.line.size).is_still()
  claim is_cut_short or result >= 12
  claim every beat in 0..game.line.size {
    if game.line[beat] is :touch(_) { is_cut_short or result >= beat + 12 }
  }

  // It goes no further than one of those or the line's end, and never past still water.
  claim result <= max(game.line.size, 12)
    or any beat in 0..game.line.size { game.line[beat] is :touch(_) and result <= beat + 12 }
  claim every waits in 0..result - game.line.size {
    not after_waits(game.water_at_end(), waits).is_still()
  }

  horizon = (game.line.find_last_where(move => move is :touch(_)) else 0) + beats_ahead
  var beat = game.line.size, water: Water = game.water_at_end()
  while beat < horizon and not water.is_still() {
    invariant identical(water, after_waits(game.water_at_end(), beat - game.line.size))

    water = water.after(:wait)
    beat += 1
  }

  beat
}
