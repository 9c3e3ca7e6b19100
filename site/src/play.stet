// The game that's being played, and everything that the player can do to it.
import browser
import locale
import router
import time
import ./animation
import ./basin { Square }
import ./chimes
import ./game { Arrival, Game }
import ./hint { Hint, hint_for }
import ./kept
import ./notice
import ./place { Place }
import ./scores
import ./water { Move, Touch, Wave }

live asked_for = router.query("pond")
pub var place = place_to_open()
pub var game = kept.game_at(@place)

// The wave that the next touch sends.
pub var finger = Wave.trough

// The first pond is a lesson, so there the hint is always showing.
var requested_hint: Hint? = none
live is_coached = @place == :garden(1) and not @game.is_won()
pub live hint: Hint? = if @is_coached { hint_for(@game) } else { @requested_hint }

pub live hinted_square: Square? = if @hint is some(:touch_at(touch, _)) {
  touch.square
} else {
  none
}

pub fn tonight() -> Place {
  :night(locale.local_date(Clock.now()) else time.date(Clock.now()))
}

fn place_to_open() -> Place {
  Place.parse(@asked_for else "") else scores.first_unfinished() else tonight()
}

// The address always names the pond, so that it can be shared, and so that Back and Reload work.
task follow_address {
  restart on @asked_for

  wanted = place_to_open()
  if wanted != @place { open(wanted) }
  if @asked_for is some(key) and key != "" and Place.parse(key) is none { notice.show() }
  if @asked_for != wanted.key() { router.replace("?pond={wanted.key()}") }
}

// Back may wake this page from the browser's memory, after the game has gone on in another.
task reopen_on_return {
  window.on_pageshow(event => if event.persisted { open(@place) })
}

fn open(new_place: Place) {
  // Opening a pond never changes the game that was left there.
  claim Storage.set never called

  @place = new_place
  @game = kept.game_at(new_place)
  show(:jumped)
}

pub fn go_to(destination: Place) {
  // Choosing a pond never changes the game that was left there.
  claim Storage.set never called

  if destination != @place {
    router.push("?pond={destination.key()}")
  } else if @game.is_won() {
    start_afresh()
  }
}

// Unlike Start over, this remembers nothing. A won game isn't kept, so there's none to discard.
fn start_afresh() {
  @game = Game(@game.pond)
  show(:jumped)
}

// A seed that's short enough to read out to a friend.
pub fn fresh_seed() -> u32 { u32(Random.below(100_000)) }

pub fn go_on() { go_to(@place.next(fresh_seed())) }

pub fn choose(wave: Wave) { @finger = wave }

pub fn can_touch(square: Square) -> Bool {
  @game.water().basin.is_water(square) and not @game.is_won()
}

pub fn touch(square: Square, wave: Wave) { make(:touch(Touch { square, wave })) }

pub fn wait() { make(:wait) }

fn make(move: Move) {
  if @game.play(move) { beat_changed(:made(move)) }
}

// All that follows when the player changes the beat, by any route.
fn beat_changed(arrival: Arrival) {
  kept.update(@place, @game)
  show(arrival)
  chimes.sound(arrival, @game)
  if @game.is_won() { scores.save(@place, @game) }
}

// Brings the rest of the page up to date with a new position, whether it was played or opened.
fn show(arrival: Arrival) {
  notice.dismiss()
  if not outlasts(@requested_hint, arrival) { @requested_hint = none }
  animation.follow(arrival, @game)
}

// A hint lasts through the waits that it asks for.
fn outlasts(given: Hint?, arrival: Arrival) -> Bool {
  :made(:wait) = arrival else return false
  given is some(:touch_at(_, beat)) and beat >= @game.beat() and not @game.is_won()
}

pub fn undo() {
  move = copy @game.moves().last() else return
  @game.seek(@game.beat() - 1)
  beat_changed(:undone(move))
}

pub fn redo() {
  move = copy @game.remembered().first() else return
  make(move)
}

// The beat doesn't change, so nor does a hint, the notice or the picture.
pub fn remove_touch() {
  // No score is recorded, and all that's written is a kept game.
  claim scores.save never called
  claim before Storage.set(_, name, _) { name.starts_with("game/") }

  if @game.remove_touch() { kept.update(@place, @game) }
}

pub fn start_over() { choose_beat(0) }

// The moves on the way are neither shown nor heard, but a win is a win.
pub fn choose_beat(beat: Int) {
  if beat == @game.beat() { return }
  @game.seek(beat)
  beat_changed(:jumped)
}

// If the hint that's showing says to go back, asking again does so.
pub fn ask_for_hint() {
  if @game.is_won() { return }
  if @hint is some(:go_back(beat)) { choose_beat(beat) }
  @requested_hint = hint_for(@game)
}
