import ./garden { lessons }
import ./helpers { Whim, crest, game_after, trough }
import ./water { Move }

fn two_rings() -> Pond { lessons[2].pond }

test "text that an earlier visit kept still gives its game" {
  text = `{"serial":7,"moves":["wait","wait",{"touch":{"square":{"x":1,"y":3},"wave":"trough"}}]}`
  expect game_from(text, two_rings()) == game_after(two_rings(), [:wait, :wait, trough(1, 3)])
  expect serial_of(text) == 7
}

test "text with remembered moves gives its whole line, even one that ends in a win" {
  text = `{"serial":7,"moves":["wait"],"remembered":["wait",`
    + `{"touch":{"square":{"x":1,"y":3},"wave":"trough"}},`
    + `{"touch":{"square":{"x":3,"y":1},"wave":"crest"}}]}`
  game = game_from(text, two_rings())
  expect game.moves() == [:wait] and game.remembered() == [:wait, trough(1, 3), crest(3, 1)]
}

test "any game that isn't won comes back from its text" (whims: List<Whim>, back: u8) {
  var game = Game(two_rings())
  for whim in whims { _ = game.play(whim.move()) }
  game.seek(game.beat() - Int(back) % (game.beat() + 1))
  if game.is_won() { game.seek(game.beat() - 1) }
  expect game_from(text_for(game, 1), two_rings()) == game
}

test "text that can't be read gives a new game" {
  text = each<Text?>(
    none,
    "",
    "null",
    "\{\}",
    `{"serial":1,"moves":["wait","wa`,
    `{"serial":1,"moves":["wait","jump"]}`,
    `{"serial":1,"moves":["wait"],"remembered":["jump"]}`,
  )
  expect game_from(text, two_rings()) == Game(two_rings())
}

test "a move that the rules refuse gives a new game, and so does a win" {
  win: List<Move> = [:wait, :wait, trough(1, 3), crest(3, 1)]
  expect game_after(two_rings(), win).is_won()
  moves = each<List<Move>>(
    [:wait, crest(0, 0), :wait],
    [:wait, crest(5, 1)],
    [:wait, crest(-1, Int.max_value())],
    win,
    win + [:wait],
  )
  expect game_from(json.encode(Bookmark { serial: 1, moves }), two_rings()) == Game(two_rings())
}

test "a remembered move that the rules refuse gives a new game, with an empty line" {
  remembered = each<List<Move>>([:wait, crest(0, 0)], [:wait, trough(1, 3), crest(3, 1), :wait])
  text = json.encode(Bookmark { serial: 1, moves: [:wait], remembered })
  expect game_from(text, two_rings()) == Game(two_rings())
}
