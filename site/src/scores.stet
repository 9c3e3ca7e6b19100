// The best scores, as the browser keeps them.
import storage
import ./game { Game }
import ./kept
import ./place { Place }
import ./progress { Progress }

live saved = storage.slot("progress", Progress())

pub fn best(place: Place) -> Int? { @saved.value.best(place.key()) }

pub fn first_never_stilled() -> Place? { @saved.value.first_never_stilled() }

// Kept games never crowd out a score. If there's no room for it, they're given up until there is.
pub fn save(place: Place, won: Game) {
  loop {
    @saved.change(it => it.record(place.key(), won))
    if not @saved.has_failed or not kept.give_up_oldest() { return }
  }
}
