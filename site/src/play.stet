// The game that's being played, what the player can do to it, and what follows each change.
import ./address
import ./animation
import ./basin { Square }
import ./coach
import ./game { Arrival, Game }
import ./kept
import ./notice
import ./place { Place }
import ./scores
import ./sound
import ./tunes { tune_for }
import ./water { Move, Touch, Wave }

pub var place = address.place_to_open()
pub var game = kept.game_at(@place)

pub fn open(new_place: Place) {
  // Opening a pond never changes the game that was left there.
  claim Storage.set never called

  @place = new_place
  @game = kept.game_at(new_place)
  show(:jumped)
}

// Unlike Start over, this remembers nothing. A won game isn't kept, so there's none to discard.
pub fn start_afresh() {
  @game = Game(@game.pond)
  show(:jumped)
}

pub fn can_touch(square: Square) -> Bool {
  @game.water().basin.is_water(square) and not @game.is_won()
}

pub fn touch(square: Square, wave: Wave) { make(:touch(Touch { square, wave })) }

pub fn wait() { make(:wait) }

fn make(move: Move) {
  if @game.play(move) { beat_changed(:made(move)) }
}

pub fn undo() {
  move = copy @game.moves().last() else return
  @game.seek(@game.beat() - 1)
  beat_changed(:undone(move))
}

pub fn redo() {
  move = copy @game.remembered().first() else return
  make(move)
}

pub fn choose_beat(beat: Int) {
  if beat == @game.beat() { return }
  @game.seek(beat)
  beat_changed(:jumped)
}

pub fn start_over() { choose_beat(0) }

// The beat doesn't change, so nor does a hint, the notice or the picture.
pub fn remove_touch() {
  // No score is recorded, and all that's written is a kept game.
  claim scores.save never called
  claim before Storage.set(_, name, _) { kept.names_a_game(name) }

  if @game.remove_touch() { kept.update(@place, @game) }
}

// All that follows when the player changes the beat, by any route.
fn beat_changed(arrival: Arrival) {
  kept.update(@place, @game)
  show(arrival)
  sound.make(tune_for(arrival, @game))
  if @game.is_won() { scores.save(@place, @game) }
}

// Brings the rest of the page up to date with a new position, whether it was played or opened.
fn show(arrival: Arrival) {
  notice.dismiss()
  coach.follow(arrival, @game)
  animation.follow(arrival, @game)
}
