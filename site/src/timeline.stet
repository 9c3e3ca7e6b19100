// How far a game's timeline runs, and where its touches are.
import ./game { Game }
import ./water { Move, Water, Wave }

const beats_ahead = 12

// A touch of the line, at the beat at which it was made.
pub data Mark { beat: Int, wave: Wave }

pub fn marks_on(line: [Move]) -> List<Mark> {
  claim every mark in result {
    line.get(mark.beat) is some(:touch(touch)) and touch.wave == mark.wave
  }

  claim every beat in 0..line.size {
    if line[beat] is :touch(touch) { result.has(Mark { beat, wave: touch.wave }) }
  }

  var marks = List<Mark>()
  for beat, move in line {
    if move is :touch(touch) { marks.push(Mark { beat, wave: touch.wave }) }
  }

  marks
}

pub fn earlier_mark(game: Game) -> Int? { game.moves().find_last_where(move => move is :touch(_)) }

pub fn later_mark(game: Game) -> Int? {
  marks_on(game.line).first_where(mark => mark.beat > game.beat())?.beat
}

pub fn last_beat(game: Game) -> Int {
  claim result >= game.line.size

  horizon = (game.line.find_last_where(move => move is :touch(_)) else 0) + beats_ahead
  var beat = game.line.size, water: Water = game.water_at_end()
  while beat < horizon and not water.is_still() {
    water = water.after(:wait)
    beat += 1
  }

  beat
}
