// The text that a game under way is kept as. It has only the moves, and the rules work out the
// water again, so no text can bring back a game that couldn't have been played.
import json { Json }
import ./game { Game }
import ./pond { Pond }
import ./water { Move }

// A later change has a higher serial number. A clock wouldn't do, since it can be set back.
data Bookmark { serial: Int, moves: List<Move>, remembered: List<Move> = [] }
Bookmark is Json { is_saved = true }

// The other games' numbers are read at every move, so this leaves their moves unread.
data Heading { serial: u32 }
Heading is Json

pub fn text_for(game: Game, serial: Int) -> Text {
  json.encode(Bookmark { serial, moves: game.moves(), remembered: game.remembered() })
}

// A game whose number can't be read counts as the oldest.
pub fn serial_of(text: Str) -> u32 { json.try_decode<Heading>(text)?.serial else 0 }

// The game to carry on with, which is a new one unless the text has a game under way on this pond.
pub fn game_from(text: Str?, pond: Pond) -> Game {
  claim identical(result.pond, pond) and not result.is_won()

  read_game(text, pond) else Game(pond)
}

fn read_game(text: Str?, pond: Pond) -> Game? {
  bookmark = try json.try_decode<Bookmark>(try text)
  game = try Game.replay(pond, bookmark.moves + bookmark.remembered, bookmark.moves.size)
  if game.is_under_way() { game } else { none }
}

pub proof fn a_game_comes_back_as_it_was_left(game: Game, serial: Int) {
  require not game.is_won()
  claim identical(game_from(text_for(game, serial), game.pond), game)
}
