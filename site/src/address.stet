// Which pond is open. The address always names it, so that it can be shared, and so that Back and
// Reload work.
import browser
import locale
import router
import time
import ./notice
import ./place { Place }
import ./play
import ./scores

live asked_for = router.query("pond")

pub fn tonight() -> Place {
  :night(locale.local_date(Clock.now()) else time.date(Clock.now()))
}

pub fn place_to_open() -> Place {
  Place.parse(@asked_for else "") else scores.first_never_stilled() else tonight()
}

task follow_address {
  restart on @asked_for

  wanted = place_to_open()
  if wanted != play.place { play.open(wanted) }
  if @asked_for is some(key) and key != "" and Place.parse(key) is none { notice.show() }
  if @asked_for != wanted.key() { router.replace("?pond={wanted.key()}") }
}

// Back may wake this page from the browser's memory, after the game has gone on in another.
task reopen_on_return {
  window.on_pageshow(event => if event.persisted { play.open(play.place) })
}

pub fn go_to(destination: Place) {
  // Choosing a pond never changes the game that was left there.
  claim Storage.set never called

  if destination != play.place {
    router.push("?pond={destination.key()}")
  } else if play.game.is_won() {
    play.start_afresh()
  }
}

pub fn go_on() { go_to(play.place.next(fresh_seed())) }

// A seed that's short enough to read out to a friend.
pub fn fresh_seed() -> u32 { u32(Random.below(100_000)) }
