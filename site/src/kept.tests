import json
import random
import test_tabs { BrowserTab, css, role }
import ./helpers { crest, garden_game, trough }
import ./tab {
  beat, choose_pond, figures, heading, open_pond, perform, still_first_pond, wait_beats,
}
import ./water { Move }

with test_tabs

fn figures_after_reload(tab: BrowserTab) -> Text {
  tab.reload()
  figures(tab)
}

test "a game outlasts a reload, and choosing its pond again, and being started over" {
  tab = open_pond("/?pond=3")
  perform(tab, [:wait, :wait, trough(1, 3)])
  expect figures(tab) == "4 1 2 3" and figures_after_reload(tab) == "4 1 2 3"
  choose_pond(tab, "Two Rings. Par 2")
  expect figures(tab) == "4 1 2 3" and tab.count(role(:dialog)) == 0
  tab.click("Undo")
  expect figures(tab) == "8 0 2 2" and figures_after_reload(tab) == "8 0 2 2"
  tab.click("Start over")
  expect tab.stored_keys(:local) == ["game/3"] and figures_after_reload(tab) == "8 0 2 0"
  for _ in 0..3 { tab.click("Redo") }
  expect figures(tab) == "4 1 2 3" and tab.is_disabled("Redo")
}

test "a line that ends in a win earns no score until it's played to its end" {
  tab = open_pond("/?pond=3")
  winning = `["wait",{"touch":{"square":{"x":2,"y":2},"wave":"trough"}}]`
  tab.store(:local, "game/1", `{"serial":1,"moves":["wait"],"remembered":` + winning + "}")
  tab.visit("/?pond=1")
  tab.click("Redo")
  expect figures(tab) == "4 0 1 2" and tab.stored_keys(:local) == ["game/1"]
  tab.click("Redo")
  expect tab.is_visible("Best: 1 touch") and tab.stored_keys(:local) == ["progress"]
}

test "R at beat 0 keeps the remembered moves, and doesn't replace another tab's game" {
  first = open_pond("/?pond=3")
  wait_beats(first, 1)
  first.press("r")
  second = open_pond("/?pond=3")
  wait_beats(second, 2)
  first.press("r")
  expect first.is_enabled("Redo") and figures_after_reload(second) == "8 0 2 2"
}

test "each pond has its own game, and a won game leaves only its score" {
  tab = open_pond("/?pond=3")
  perform(tab, [:wait, :wait, trough(1, 3)])
  choose_pond(tab, "Stepping Stones. Par 3")
  wait_beats(tab, 1)
  expect figures(tab) == "12 0 3 1"
  tab.back()
  expect heading(tab)[1] == "Two Rings" and figures(tab) == "4 1 2 3"
  perform(tab, [crest(3, 1)])
  expect tab.is_visible(role(:img, "The moon is whole")) and tab.is_visible("Best: 2 touches")
  expect tab.stored_keys(:local) == ["game/4", "progress"]
    and figures_after_reload(tab) == "8 0 2 0"
  tab.click("Ponds")
  expect tab.is_visible("Two Rings. Best 2, par 2")
  tab.click("Stepping Stones. Par 3")
  expect figures(tab) == "12 0 3 1"
}

fn water(tab: BrowserTab) -> List<Text?> {
  List.filled_by(25, i => tab.attribute(css("#square-{i % 5}-{i / 5}"), "aria-label"))
}

test "Undo goes back through a game that has come back, to the same water at every beat" {
  set_time_limit(120s)
  tab = open_pond("/?pond=3")
  var earlier = List<List<Text?>>()
  for move in [crest(1, 1), :wait, trough(3, 2)] {
    earlier.push(water(tab))
    perform(tab, [move])
  }

  left = water(tab)
  tab.reload()
  expect water(tab) == left
  for expected in reverse earlier {
    tab.click("Undo")
    expect water(tab) == expected
  }

  expect tab.is_disabled("Undo")
}

test "going back by a hint is kept, and so is undoing a win" {
  tab = open_pond("/?pond=3")
  perform(tab, [:wait, :wait, trough(1, 3), trough(2, 2), :wait])
  tab.click("Hint")
  tab.click("Go back")
  expect figures_after_reload(tab) == "4 1 2 3"
  perform(tab, [crest(3, 1)])
  tab.click("Undo")
  expect figures_after_reload(tab) == "4 1 2 3"
}

test "the bare address and Next pond carry on with a game too" {
  tab = open_pond("/?pond=2")
  wait_beats(tab, 3)
  tab.visit("/?pond=1")
  wait_beats(tab, 2)
  tab.visit("/")
  expect figures(tab) == "4 0 1 2"
  perform(tab, [trough(2, 2)])
  tab.click("Next pond")
  expect figures(tab) == "4 0 1 3" and tab.address() == "/?pond=2"
}

test "tabs on different ponds don't lose each other's games" {
  first = open_pond("/?pond=3")
  second = open_pond("/?pond=4")
  wait_beats(first, 2)
  wait_beats(second, 1)
  wait_beats(first, 1)
  expect figures_after_reload(first) == "8 0 2 3" and figures_after_reload(second) == "12 0 3 1"
}

test "tabs on the same pond play on undisturbed, and the latest change is kept" {
  first = open_pond("/?pond=3")
  second = open_pond("/?pond=3")
  wait_beats(first, 3)

  // At beat 0 there's nothing to start over or undo, so these aren't changes.
  for key in ["r", "z"] { second.press(key) }
  expect beat(second) == 0 and beat(open_pond("/?pond=3")) == 3

  wait_beats(second, 1)
  choose_pond(first, "Two Rings. Par 2")
  expect beat(first) == 3 and beat(second) == 1
  expect figures_after_reload(first) == "8 0 2 1"
}

test "choosing a won pond starts it afresh, but leaves the game that another tab has there" {
  first = open_pond("/?pond=1")
  still_first_pond(first)
  second = open_pond("/?pond=1")
  wait_beats(second, 2)
  choose_pond(first, "First Ring. Best 1, par 1")
  expect figures(first) == "4 0 1 0" and figures_after_reload(second) == "4 0 1 2"
}

test "a damaged game opens at beat 0 and earns no score, and other games are unharmed" {
  tab = open_pond("/?pond=4")
  wait_beats(tab, 1)
  on_the_bank = `{"serial":1,"moves":["wait",{"touch":{"square":{"x":0,"y":0},"wave":"crest"}}]}`
  won = `{"serial":1,"moves":["wait","wait",{"touch":{"square":{"x":2,"y":2},"wave":"trough"}}]}`
  for text in ["not a game", on_the_bank, won] {
    tab.store(:local, "game/1", text)
    tab.visit("/?pond=1")
    expect figures(tab) == "4 0 1 0" and tab.stored(:local, "progress") is none
  }

  wait_beats(tab, 1)
  expect figures_after_reload(tab) == "4 0 1 1"
  tab.visit("/?pond=4")
  expect figures(tab) == "12 0 3 1"
}

test "play goes on when storage is full, and an earlier beat doesn't come back" {
  tab = open_pond("/?pond=3")
  wait_beats(tab, 1)
  tab.set_storage_full(true)
  perform(tab, [:wait, trough(1, 3)])
  expect figures(tab) == "4 1 2 3" and figures_after_reload(tab) == "8 0 2 0"

  wait_beats(tab, 1)
  tab.set_storage_full(false)
  wait_beats(tab, 1)
  expect figures_after_reload(tab) == "8 0 2 2"
}

fn beat_on(tab: BrowserTab, key: Str) -> Int {
  tab.visit("/?pond={key}")
  beat(tab)
}

fn wait_on_shallow_pond(tab: BrowserTab, seed: Int) {
  tab.visit("/?pond=shallow-{seed}")
  wait_beats(tab, 1)
}

test "only the 20 games that were changed last are kept, and no score is dropped" {
  set_time_limit(180s)
  tab = open_pond("/?pond=1")
  still_first_pond(tab)
  for seed in 1..=21 { wait_on_shallow_pond(tab, seed) }
  expect beat_on(tab, "shallow-1") == 0
  expect beat_on(tab, "shallow-2") == 1 and beat_on(tab, "shallow-21") == 1

  // The oldest game has only been looked at, so it's the next to go. A move renews the one after.
  wait_on_shallow_pond(tab, 3)
  expect tab.stored_keys(:local).count(name => name.starts_with("game/")) == 20
  for seed in [22, 23] { wait_on_shallow_pond(tab, seed) }
  expect [2, 3, 4, 5].map(seed => beat_on(tab, "shallow-{seed}")) == [0, 2, 0, 1]

  tab.click("Ponds")
  expect tab.is_visible("First Ring. Best 1, par 1")
}

test "another page's saves are left alone, and don't count among the 20" {
  set_time_limit(180s)
  tab = open_pond("/")
  for number in 1..=25 { tab.store(:local, "game/chess-{number}", "e4 e5") }
  for seed in 1..=21 { wait_on_shallow_pond(tab, seed) }
  for number in 1..=25 { expect tab.stored(:local, "game/chess-{number}") == "e4 e5" }
  expect [1, 2, 21].map(seed => beat_on(tab, "shallow-{seed}")) == [0, 1, 1]
}

// An address may spell a pond in some of these ways, but the game never saves under one.
test "names that are only like the game's own are never counted, changed or deleted" {
  set_time_limit(120s)
  tab = open_pond("/?pond=1")
  near_misses: List<Text> = [
    "", "0", "16", "03", "+3", "3 ", "3/moves", "3.unread", "deep", "deep-", "deep-041",
  ] + ["deep-+41", "deep--0", "Deep-41", "deep-4294967296", "2027-1-9", "2027-02-30", "game/3"]
  others: List<Text> =
    near_misses.map(key => "game/{key}") + ["game", "Game/3", "games/3", "3", "progress/3"]

  // They'd pass for the oldest games, or the newest.
  text = each("e4 e5", `{"serial":99,"moves":["wait"]}`)
  for name in others { tab.store(:local, name, text) }
  games: List<Text> = ["game/15", "game/2027-01-09", "game/bottomless-4294967295"]
    + List.filled_by(17, seed => "game/deep-{seed}")
  for i, name in games {
    tab.store(:local, name, json.fill(`{"serial":?,"moves":["wait"]}`, i + 1))
  }

  for name in ["progress", "is_sound_on"] { tab.store(:local, name, "damaged") }

  tab.click("Turn sound off")
  still_first_pond(tab)
  for name in others {
    expect (name, tab.stored(:local, name)) == (name, some(Text(text)))
  }

  slots: List<Text> = ["progress", "progress.unread", "is_sound_on", "is_sound_on.unread"]
  expect tab.stored_keys(:local) == (others + games[1..] + slots).sorted()
}

test "a game at beat 0 that has remembered moves counts among the 20" {
  tab = open_pond("/?pond=3")
  wait_beats(tab, 1)
  for seed in 2..=21 {
    tab.store(:local, "game/deep-{seed}", json.fill(`{"serial":?,"moves":["wait"]}`, seed))
  }

  tab.click("Undo")
  expect tab.stored(:local, "game/deep-2") is none and tab.stored_keys(:local).size == 20
  expect figures_after_reload(tab) == "8 0 2 0" and tab.is_enabled("Redo")
}

test "a game whose number can't be read is the first to go" {
  tab = open_pond("/?pond=3")
  for seed in 1..=19 {
    tab.store(:local, "game/deep-{seed}", json.fill(`{"serial":?,"moves":["wait"]}`, seed))
  }

  tab.store(:local, "game/4", each("not a game", `{"serial":9223372036854775807,"moves":["wait"]}`))
  wait_beats(tab, 1)
  expect tab.stored(:local, "game/4") is none and tab.stored_keys(:local).size == 20
  expect figures_after_reload(tab) == "8 0 2 1"
}

test "no game is given up for a score that the browser would refuse anyway" {
  tab = open_pond("/?pond=3")
  wait_beats(tab, 1)
  tab.visit("/?pond=1")
  tab.set_storage_full(true)
  still_first_pond(tab)
  expect figures(tab) == "0 1 1 3" and tab.stored_keys(:local) == ["game/3"]
}

// What one tab should have, in the model below.
data Sitting { pond: Int, moves: List<Move> = [], remembered: List<Move> = [] }

fn figures_for(sitting: Sitting) -> Text {
  game = garden_game(sitting.pond, sitting.moves)
  "{game.water().ripple_count()} {game.touches()} {game.pond.par()} {game.beat()}"
}

test "two tabs that wander among two ponds always find the game that was changed last" {
  set_time_limit(180s)
  var dice = random.new(each(1, 2))
  tabs = [open_pond("/?pond=3"), open_pond("/?pond=3")]
  var sittings = List.filled(2, Sitting { pond: 3 })
  var latest = Map<Int, Sitting>()
  for _ in 0..45 {
    which = dice.below(2)
    tab = tabs[which]
    edit sitting = sittings[which]
    before = copy sitting
    step = dice.below(9)
    match step {
      0..=3 => {
        move = [Move.wait, :wait, crest(2, 1), trough(2, 3)][step]
        perform(tab, [move])
        sitting.moves.push(move)
        is_same = sitting.remembered.first() == move
        if is_same { _ = sitting.remembered.remove(0) } else { sitting.remembered.clear() }
      }
      4 => {
        tab.press("z")
        if sitting.moves.pop() is some(move) { sitting.remembered.insert(0, move) }
      }
      5 => {
        tab.press("r")
        sitting.remembered = sitting.moves + sitting.remembered
        sitting.moves.clear()
      }
      6 => {
        tab.press("y")
        if not sitting.remembered.is_empty() { sitting.moves.push(sitting.remembered.remove(0)) }
      }
      7 => tab.reload()
      else => {
        sitting.pond = if sitting.pond == 3 { 4 } else { 3 }
        choose_pond(
          tab,
          if sitting.pond == 3 { "Two Rings. Par 2" } else { "Stepping Stones. Par 3" },
        )
      }
    }

    if step >= 7 {
      sitting = copy latest.get(sitting.pond) else Sitting { pond: sitting.pond }
    } else if sitting != before {
      latest[sitting.pond] = sitting
    }

    expect tabs.map(figures) == sittings.map(figures_for)
    expect tab.is_disabled("Redo") == sittings[which].remembered.is_empty()
  }
}
