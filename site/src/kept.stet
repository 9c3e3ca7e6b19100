// The games under way that are kept in the browser. Each has an entry of its own, so that neither
// a tab on another pond nor a damaged entry can lose it.
import ./bookmark
import ./game { Game }
import ./place { Place }

const most_games = 20
const prefix = "game/"

type Entry { place: Place, serial: Int }

pub spec fn names_a_game(name: Str) -> Bool {
  any place: Place { name == "game/" + place.key() }
}

fn name_for(place: Place) -> Text { prefix + place.key() }

// An address may say "03" for pond 3, but a name that's spelled so is another page's.
fn place_named(name: Str) -> Place? {
  // Every pond's game is found, and nothing else is taken for one.
  claim if result is some(place) { name == "game/" + place.key() }
  claim every place: Place {
    if name == "game/" + place.key() { result == place }
  }

  place = try Place.parse(try name.strip_prefix(prefix))
  if name_for(place) == name { place } else { none }
}

pub fn game_at(place: Place) -> Game {
  bookmark.game_from(Storage.get(:local, name_for(place)), place.pond())
}

pub fn update(place: Place, game: Game) {
  // Nothing but a game's entry is touched, so no score is, nor another page's save.
  claim before Storage.set(_, name, _) { names_a_game(name) }

  // All that's written is this game, under its own pond, and only if it's under way.
  claim before Storage.set(_, name, value) {
    if value is some(text) {
      name == "game/" + place.key()
        and not game.line.is_empty()
        and identical(bookmark.game_from(text, game.pond), game)
    }
  }

  if not game.is_under_way() { return discard(place) }

  others = newest_first().filter(entry => entry.place != place)
  serial = (others.first()?.serial else 0) + 1

  // If there's no room, an earlier beat mustn't come back as the game that was left.
  if not Storage.set(:local, name_for(place), bookmark.text_for(game, serial)) {
    return discard(place)
  }

  for position in most_games - 1..others.size { discard(others[position].place) }
}

// Returns false if that can't make any room.
pub fn give_up_oldest() -> Bool {
  claim before Storage.set(_, name, _) { names_a_game(name) }

  oldest = newest_first().last() else return false
  name = name_for(oldest.place)

  // A browser that won't even empty an entry is refusing every write, so the game may as well stay.
  Storage.set(:local, name, "") and Storage.set(:local, name, none)
}

fn newest_first() -> List<Entry> {
  var entries = List<Entry>()
  for name in Storage.keys(:local) {
    if place_named(name) is some(place) and Storage.get(:local, name) is some(text) {
      entries.push(Entry { place, serial: bookmark.serial_of(text) })
    }
  }

  entries.sorted_by(entry => -entry.serial)
}

fn discard(place: Place) { _ = Storage.set(:local, name_for(place), none) }
