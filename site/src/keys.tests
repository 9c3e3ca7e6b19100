import test_tabs { css }
import ./helpers { trough }
import ./tab {
  beat, beats_of, figures, heading, label_of, open_pond, perform, square, state, still_first_pond,
  visit_afresh,
}
import ./water { Move }

with test_tabs

test "a pond can be played with the keyboard alone" {
  tab = open_pond("/?pond=2")
  for key in ["n", "space", "space", "space", "space", "space", "z", "x", "up", "left"] {
    tab.press(key)
  }

  expect figures(tab) == "4 0 1 4" and tab.is_focused(square(1, 1))
  tab.press("enter")
  expect figures(tab) == "0 1 1 5"
  tab.press("n")
  expect heading(tab) == ["Pond 3 of 15", "Two Rings"]
}

test "R starts over" {
  tab = open_pond("/?pond=2")
  for key in ["down", "enter"] { tab.press(key) }
  expect figures(tab) == "8 1 1 1"
  tab.press("r")
  expect figures(tab) == "4 0 1 0"
}

test "Space still waits after a button has been clicked, but presses one that was tabbed to" {
  tab = open_pond("/?pond=2")
  tab.press("space")
  tab.press("space")
  tab.click("Undo")
  tab.press("space")
  expect figures(tab) == "4 0 1 2"
  tab.focus("Undo")
  tab.press("space")
  expect figures(tab) == "4 0 1 1"
}

test "Space waits in a pond that was reached by pressing Enter on Next pond" {
  tab = open_pond("/")
  still_first_pond(tab)
  tab.press_in("Next pond", "enter")
  tab.press("space")
  expect heading(tab) == ["Pond 2 of 15", "The Other Hand"] and figures(tab) == "4 0 1 1"
}

// Pressing a button may remove it or disable it, and then the focus has to go somewhere else.
test "after any button has been pressed, Space waits unless a button has the focus" {
  set_time_limit(180s)
  one_wait_from_winning: List<Move> = [:wait, :wait, :wait, trough(2, 2)]
  moves = each<List<Move>>([:wait], one_wait_from_winning, one_wait_from_winning + [:wait])
  tab = open_pond("/?pond=6")
  perform(tab, moves)
  for button in tab.texts(css(".controls button:enabled")) {
    visit_afresh(tab, "/?pond=6")
    perform(tab, moves)
    tab.press_in(button, "space")
    if tab.is_visible("Next pond") { tab.press("z") }
    if tab.count(css("button:enabled:focus")) == 1 { continue }

    before = beat(tab)
    tab.press("space")
    expect (button, beat(tab)) == (button, before + 1)
  }
}

test "the cursor stops at the edge, and stays on the grid of a smaller pond" {
  tab = open_pond("/?pond=15")
  for _ in 0..6 { tab.press("right") }
  expect tab.is_focused(square(6, 2))
  tab.click("Ponds")
  tab.click("Two Rings. Par 2")
  expect tab.attribute(square(4, 2), "tabindex") == "0"
}

test "keys don't reach the pond through a dialog" {
  tab = open_pond("/?pond=2")
  tab.press("space")
  tab.click("Ponds")
  tab.press("z")
  tab.press("escape")
  expect figures(tab) == "4 0 1 1"
}

test "Shift and Enter send the other wave, and H asks for a hint" {
  tab = open_pond("/?pond=2")
  tab.press("down")
  tab.press("shift+enter")
  expect label_of(tab, 2, 4) == "row 5, column 3: crest going down"
  tab.press("h")
  expect tab.is_visible("Go back") and figures(tab) == "8 1 1 1"
}

test "Enter with Ctrl, Alt or Meta makes no touch, and forgets no move" {
  set_time_limit(120s)
  tab = open_pond("/?pond=3")
  perform(tab, [:wait, :wait, trough(1, 3)])
  for key in ["r", "up", "ctrl+enter", "alt+enter", "meta+enter", "ctrl+shift+enter"] {
    tab.press(key)
    expect (key, state(tab)) == (key, "8 0 2 0, Beat 0 of 14")
    expect beats_of(tab, ".mark.trough") == [2]
  }

  tab.press("enter")
  expect state(tab) == "12 1 2 1, Beat 1 of 12"
  expect beats_of(tab, ".mark") == [0] and beats_of(tab, ".mark.trough") == [0]
}

test "no key does anything with Ctrl, Alt or Meta, on a square or on the timeline" {
  set_time_limit(180s)
  focus = each(square(2, 2), "Timeline")
  modifier = each("ctrl", "alt", "meta")
  tab = open_pond("/?pond=4")

  // With a touch on each side of the present beat, each key but N has something to do.
  perform(tab, [trough(1, 1), :wait, trough(2, 3), trough(3, 3)])
  for _ in 0..2 { tab.press("z") }
  tab.focus(focus)
  before = tab.screen()
  others = ["enter", "up", "right", "down", "left", "Home", "End", "PageUp", "PageDown"]
  for key in commands.map(command => Text(command.keys)) + others.map(key => Text(key)) {
    for chord in ["{modifier}+{key}", "{modifier}+shift+{key}"] {
      tab.press(chord)
      expect (chord, tab.screen()) == (chord, before)
    }

    expect tab.is_focused(focus)
  }
}

test "a letter of a non-Latin alphabet stands for the US letter in its position" {
  key = each("я", "Я", "ζ", "ז", "ئ", "لا", "ზ", "զ", "ผ", "\u{0e37}", "ी", "ㅋ")
  expect meant_by(KeyEvent { key, code: "KeyZ" }) == "z"
}

test "any other key goes by what it types" {
  key = each("y", "Y", "à", "ß", "ı", "ẓ", "ə", "µ", ";", "«", "؟", "٣", "\u{301}", "Dead", "")
  expect meant_by(KeyEvent { key, code: "KeyZ" }) == key
}

test "a non-Latin letter where a US keyboard has no letter is no shortcut" {
  expect meant_by(KeyEvent { key: "х", code: each("BracketLeft", "") }) == "х"
}
