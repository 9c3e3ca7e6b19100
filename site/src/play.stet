// The game that's being played, and everything that the player can do to it.
import locale
import router
import storage
import time
import ./basin { Square }
import ./game { Game }
import ./place { Place }
import ./progress { Progress }
import ./shapes/motion { Motion }
import ./shapes/reflection { unrest_of }
import ./water { Move, Touch, Wave }

live saved = storage.slot("progress", Progress())
pub live scores = @saved.value

live asked_for = router.query("pond")
pub var place = place_to_open()
pub var game = Game(@place.pond())
pub var motion = Motion(1.0)

// The wave that the next touch sends.
pub var finger = Wave.trough

pub fn tonight() -> Place {
  :night(locale.local_date(Clock.now()) else time.date(Clock.now()))
}

fn place_to_open() -> Place {
  Place.parse(@asked_for else "") else @scores.first_unfinished() else tonight()
}

// The address always names the pond, so that it can be shared, and so that Back and Reload work.
task follow_address {
  restart on @asked_for

  wanted = place_to_open()
  if wanted != @place { begin(wanted) }
  if @asked_for != wanted.key() { router.replace("?pond={wanted.key()}") }
}

fn begin(new_place: Place) {
  @place = new_place
  @game = Game(new_place.pond())
  @motion.cut()
}

pub fn go_to(destination: Place) {
  if destination == @place { start_over() } else { router.push("?pond={destination.key()}") }
}

// A seed that's short enough to read out to a friend.
pub fn fresh_seed() -> u32 { u32(Random.below(100_000)) }

pub fn go_on() { go_to(@place.next(fresh_seed())) }

pub fn choose(wave: Wave) { @finger = wave }

pub fn touch(square: Square, wave: Wave) { make(:touch(Touch { square, wave })) }

pub fn wait() { make(:wait) }

fn make(move: Move) {
  if not @game.play(move) { return }
  @motion.show_move(@game.water_at(@game.beat() - 1), move)
  if @game.is_won() { save_score(@place.key(), @game) }
}

fn save_score(key: Str, finished: Game) { @saved.change(it => it.record(key, finished)) }

pub fn undo() {
  move = copy @game.moves.last() else return
  @game.rewind(@game.beat() - 1)
  @motion.show_undo(@game.water(), move)
}

pub fn start_over() {
  @game.rewind(0)
  @motion.cut()
}

// Moves the picture on by a frame. The game itself never sees this time.
pub fn animate(seconds: F64, is_motion_reduced: Bool) {
  unrest = unrest_of(@game.water(), @game.pond.start)
  if is_motion_reduced { @motion.settle(unrest) } else { @motion.advance(seconds, unrest) }
}
