// The unfinished games that are kept in the browser. Each has an entry of its own, so that neither
// a tab on another pond nor a damaged entry can lose it.
import ./bookmark
import ./game { Game }
import ./place { Place }

const most_games = 20
const prefix = "game/"

data Entry { name: Text, serial: Int }

fn name_for(place: Place) -> Text { prefix + place.key() }

pub fn game_at(place: Place) -> Game {
  bookmark.game_from(Storage.get(:local, name_for(place)), place.pond())
}

pub fn update(place: Place, game: Game) {
  name = name_for(place)
  if not game.is_unfinished() { return discard(name) }

  others = newest_first().filter(entry => entry.name != name)
  serial = (others.first()?.serial else 0) + 1

  // If there's no room, an earlier beat mustn't come back as the game that was left.
  if not Storage.set(:local, name, bookmark.text_for(game, serial)) { return discard(name) }
  for position in most_games - 1..others.size { discard(others[position].name) }
}

// Returns false if that can't make any room.
pub fn give_up_oldest() -> Bool {
  oldest = newest_first().last() else return false

  // A browser that won't even empty an entry is refusing every write, so the game may as well stay.
  Storage.set(:local, oldest.name, "") and Storage.set(:local, oldest.name, none)
}

fn newest_first() -> List<Entry> {
  var entries = List<Entry>()
  for name in Storage.keys(:local) {
    if name.starts_with(prefix) and Storage.get(:local, name) is some(text) {
      entries.push(Entry { name, serial: bookmark.serial_of(text) })
    }
  }

  entries.sorted_by(entry => -entry.serial)
}

fn discard(name: Str) { _ = Storage.set(:local, name, none) }
