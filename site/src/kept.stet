// The unfinished games that are kept in the browser. Each has an entry of its own, so that neither
// a tab on another pond nor a damaged entry can lose it.
import ./bookmark
import ./game { Game }
import ./place { Place }

const prefix = "game/"

fn name_for(place: Place) -> Text { prefix + place.key() }

pub fn game_at(place: Place) -> Game {
  bookmark.game_from(Storage.get(:local, name_for(place)), place.pond())
}

pub fn update(place: Place, game: Game) {
  name = name_for(place)
  is_kept = game.is_unfinished() and Storage.set(:local, name, bookmark.text_for(game))

  // If there was no room, an earlier beat mustn't come back as the game that was left.
  if not is_kept { discard(name) }
}

fn discard(name: Str) { _ = Storage.set(:local, name, none) }
