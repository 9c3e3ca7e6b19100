import test_tabs { css, role }
import ./helpers { crest, trough }
import ./place { Place }
import ./tab {
  advice, beat, beats_of, choose, choose_pond, figures, open_pond, perform, square, state,
  visit_afresh, wait_beats, x_of,
}

with test_tabs

test "the timeline follows the line as it's played, taken back and changed" {
  tab = open_pond("/?pond=3")
  expect state(tab) == "8 0 2 0, Beat 0 of 12" and tab.attribute("Timeline", "role") == "slider"
  perform(tab, [:wait, :wait, trough(1, 3)])
  expect state(tab) == "4 1 2 3, Beat 3 of 14" and beats_of(tab, ".thumb") == [3]
  expect beats_of(tab, ".mark.trough:not(.remembered)") == [2]
  tab.click("Start over")
  expect state(tab) == "8 0 2 0, Beat 0 of 14" and beats_of(tab, ".mark.remembered") == [2]
  tab.click("Redo")
  perform(tab, [:wait, trough(0, 0)])
  expect state(tab) == "8 0 2 2, Beat 2 of 14" and beats_of(tab, ".mark.remembered") == [2]
  tab.click("Redo")
  tab.click("Undo")
  wait_beats(tab, 1)
  expect state(tab) == "8 0 2 3, Beat 3 of 12" and beats_of(tab, ".mark").is_empty()
}

test "choosing a beat past the line's end waits, and the waits join the line" {
  tab = open_pond("/?pond=3")
  choose(tab, 12)
  expect state(tab) == "8 0 2 12, Beat 12 of 12"
  choose(tab, 2)
  perform(tab, [trough(1, 3)])
  choose(tab, 14)
  expect state(tab) == "4 1 2 14, Beat 14 of 14"
  wait_beats(tab, 1)
  expect state(tab) == "4 1 2 15, Beat 15 of 15"
  choose(tab, 0)
  expect state(tab) == "8 0 2 0, Beat 0 of 15"
}

test "a won game is kept once the player goes back, until its pond is chosen afresh" {
  set_time_limit(120s)
  tab = open_pond("/?pond=3")
  choose(tab, 2)
  perform(tab, [trough(1, 3), crest(3, 1)])
  expect state(tab) == "0 2 2 4, Beat 4 of 4" and tab.is_visible(role(:img, "The moon is whole"))
  choose(tab, 0)
  tab.reload()
  expect state(tab) == "8 0 2 0, Beat 0 of 4"
  expect beats_of(tab, ".mark.trough") == [2] and beats_of(tab, ".mark.crest") == [3]
  choose_pond(tab, "Two Rings. Best 2, par 2")
  choose(tab, 3)
  tab.click("Redo")
  expect tab.is_visible(role(:img, "The moon is whole"))
  choose_pond(tab, "Two Rings. Best 2, par 2")
  expect state(tab) == "8 0 2 0, Beat 0 of 12" and tab.is_disabled("Redo")
  tab.reload()
  expect state(tab) == "8 0 2 0, Beat 0 of 12" and tab.is_disabled("Redo")
}

test "seeing that the pond would be still earns nothing, and getting there is a win" {
  tab = open_pond("/?pond=6")
  choose(tab, 3)
  perform(tab, [trough(2, 2)])
  expect state(tab) == "2 1 1 4, Beat 4 of 5"
  tab.reload()
  expect state(tab) == "2 1 1 4, Beat 4 of 5" and tab.stored_keys(:local) == ["game/6"]
  choose(tab, 5)
  expect state(tab) == "0 1 1 5, Beat 5 of 5" and tab.is_visible("Best: 1 touch")
  expect tab.stored_keys(:local) == ["progress"]
}

test "a game that was kept before there was a timeline opens with nothing to redo" {
  tab = open_pond("/")
  text = `{"serial":1,"moves":["wait","wait",{"touch":{"square":{"x":1,"y":3},"wave":"trough"}}]}`
  tab.store(:local, "game/3", text)
  tab.visit("/?pond=3")
  expect state(tab) == "4 1 2 3, Beat 3 of 14" and tab.is_disabled("Redo")
}

test "with the focus, its keys choose a beat and leave the cursor, and the others still work" {
  set_time_limit(120s)
  tab = open_pond("/?pond=4")
  perform(tab, [:wait, trough(1, 1), :wait, :wait, crest(4, 3)])
  tab.press_in(square(2, 2), "tab")
  expect tab.is_focused("Timeline") and figures(tab) == "4 2 3 5"
  for (key, expected) in [
    ("PageDown", "8 1 3 4"),
    ("PageDown", "12 0 3 1"),
    ("PageDown", "12 0 3 1"),
    ("PageUp", "8 1 3 4"),
    ("PageUp", "8 1 3 4"),
    ("left", "8 1 3 3"),
    ("End", "4 2 3 16"),
    ("right", "4 2 3 16"),
    ("Home", "12 0 3 0"),
    ("left", "12 0 3 0"),
    ("y", "12 0 3 1"),
    ("right", "8 1 3 2"),
    ("up", "8 1 3 3"),
    ("down", "8 1 3 2"),
    ("ctrl+right", "8 1 3 2"),
    ("enter", "8 1 3 2"),
    ("space", "8 1 3 3"),
  ] {
    tab.press(key)
    expect (key, figures(tab)) == (key, expected)
  }

  expect tab.is_focused("Timeline") and tab.attribute(square(2, 2), "tabindex") == "0"
  expect beats_of(tab, ".mark") == [1, 4]
}

test "the pond follows a drag, even past the ends, and the arrows stay with the pond" {
  tab = open_pond("/?pond=3")
  tab.point_at("Timeline", x_of(tab, 2), 30.0)
  tab.right_click("Timeline")
  expect beat(tab) == 0
  tab.pointer_down()
  for (to, expected) in [(7, 7), (14, 12), (-9, 0), (4, 4)] {
    tab.point_at("Timeline", x_of(tab, to), -40.0)
    expect beat(tab) == expected
  }

  tab.pointer_up()
  tab.point_at("Timeline", x_of(tab, 9), 30.0)
  tab.press("right")
  expect beat(tab) == 4 and tab.is_focused(square(3, 2))
}

test "a finger can tap it, and drag through a win and back" {
  tab = open_pond("/?pond=6", device: :phone, is_motion_reduced: false)
  tab.finger_down("Timeline", x_of(tab, 3), 30.0)
  tab.finger_up()
  expect beat(tab) == 3 and not tab.is_focused("Timeline")
  tab.tap(square(2, 2))
  tab.finger_down("Timeline", x_of(tab, 3), 45.0)
  tab.finger_move("Timeline", x_of(tab, 5), 10.0)
  expect tab.is_visible("Best: 1 touch")
  tab.finger_move("Timeline", x_of(tab, 1), 30.0)
  tab.finger_up()
  expect state(tab) == "2 0 1 1, Beat 1 of 5"
}

test "choosing another beat clears a hint, but choosing the present one doesn't, and nor does R" {
  tab = open_pond("/?pond=3")
  lesson = advice(tab)
  tab.click("Hint")
  choose(tab, 0)
  tab.press("r")
  expect advice(tab).starts_with("Wait 2 beats") and tab.stored_keys(:local).is_empty()
  choose(tab, 1)
  expect advice(tab) == lesson
}

test "a crest's mark is above the line and a trough's below, whether played or remembered" {
  tab = open_pond("/?pond=4")
  perform(tab, [crest(1, 1), :wait, trough(2, 2), :wait, crest(3, 3), :wait, trough(2, 3)])
  choose(tab, 3)
  line = tab.bounding_box(css(".thumb"))
  marks = tab.bounding_boxes(css(".mark"))
  expect marks.map(box => box.y < line.y) == [true, false, true, false]
  expect beats_of(tab, ".mark") == [0, 2, 4, 6] and beats_of(tab, ".mark.remembered") == [4, 6]
}

test "on a phone everything fits, and the timeline stays put, through hints and a win" {
  set_time_limit(180s)
  tab = open_pond("/")
  tab.resize(390, 760)
  number = each(1, 6, 10, 15)
  visit_afresh(tab, "/?pond={number}")
  first = tab.bounding_box("Timeline")
  perform(tab, Place.garden(number).pond().way)
  for key in ["x", "z", "space", "h", "r"] {
    tab.press(key)
    expect tab.bounding_box("Timeline") == first and tab.bounding_box(css("main")).height <= 760.0
    expect not tab.overflows_horizontally(css("html"))
  }
}

test "each beat has a tick, until there are more than 60" {
  set_time_limit(120s)
  tab = open_pond("/?pond=3")
  wait_beats(tab, 60)
  expect tab.is_visible("Beat 60 of 60") and tab.count(css(".tick")) == 61
  wait_beats(tab, 1)
  expect tab.is_visible("Beat 61 of 61") and tab.count(css(".tick")) == 0
}

test "on a long line, a mark is left out only where one of its own wave is drawn" {
  marks =
    List.filled_by(100, beat => Mark { beat, wave: if beat == 50 { :trough } else { :crest } })
  expect distinct(marks, 400) == marks
  expect distinct(marks + [Mark { beat: 4988, wave: :crest }], 5000).map(mark => mark.beat).sorted()
    == [12, 24, 37, 49, 50, 62, 74, 87, 99, 4988]
}
