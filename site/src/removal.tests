// Remove touch, as the page does it. Its rules are tested in game.tests and timeline.tests.
import test_tabs { BrowserTab, css, role }
import ./helpers { crest, trough }
import ./tab { advice, beats_of, choose, figures, open_pond, perform, square, state }

with test_tabs

// The beats of the crests' marks, and then those of the troughs'.
fn marks(tab: BrowserTab) -> (List<Int>, List<Int>) {
  (beats_of(tab, ".mark.crest"), beats_of(tab, ".mark.trough"))
}

test "it's enabled just on a mark, and leaves a wait that Undo and Redo don't change" {
  tab = open_pond("/?pond=3")
  expect tab.is_disabled("Remove touch")
  perform(tab, [:wait, :wait, trough(1, 3)])
  expect figures(tab) == "4 1 2 3" and tab.is_disabled("Remove touch")
  tab.click("Undo")
  expect state(tab) == "8 0 2 2, Beat 2 of 14" and tab.is_enabled("Remove touch")
  tab.click("Remove touch")
  expect state(tab) == "8 0 2 2, Beat 2 of 12" and marks(tab) == ([], [])
  expect tab.is_disabled("Remove touch")
  tab.click("Redo")
  expect figures(tab) == "8 0 2 3" and tab.is_disabled("Redo")
  tab.click("Undo")
  expect figures(tab) == "8 0 2 2" and marks(tab) == ([], [])
}

test "a line that's left ending in a win earns no score until it's played" {
  tab = open_pond("/?pond=3")
  perform(tab, [crest(2, 2), :wait, trough(1, 3), crest(3, 1)])
  expect state(tab) == "4 3 2 4, Beat 4 of 15"
  tab.click("Start over")
  tab.click("Remove touch")
  expect state(tab) == "8 0 2 0, Beat 0 of 4" and marks(tab) == ([3], [2])
  expect tab.stored_keys(:local) == ["game/3"]
  choose(tab, 4)
  expect figures(tab) == "0 2 2 4" and tab.is_visible("Best: 2 touches")
  expect tab.is_disabled("Remove touch")
}

test "taking a touch out of a winning line leaves its best score" {
  tab = open_pond("/?pond=3")
  perform(tab, [:wait, :wait, trough(1, 3), crest(3, 1)])
  expect tab.is_visible(role(:img, "The moon is whole"))
  choose(tab, 2)
  tab.click("Remove touch")
  expect state(tab) == "8 0 2 2, Beat 2 of 15"
  choose(tab, 4)
  expect figures(tab) == "4 1 2 4"
  tab.click("Ponds")
  expect tab.is_visible("Two Rings. Best 2, par 2")
}

test "a hint stays, and making the touch again by hand forgets the later moves" {
  tab = open_pond("/?pond=5")
  perform(tab, [:wait, crest(3, 4), trough(1, 2)])
  choose(tab, 1)
  tab.click("Hint")
  hint = "Now touch the firefly’s square (row 5, column 4) with a crest."
  expect advice(tab) == hint
  tab.click("Remove touch")
  expect state(tab) == "12 0 3 1, Beat 1 of 14" and marks(tab) == ([], [2]) and advice(tab) == hint
  perform(tab, [crest(3, 4)])
  expect state(tab).ends_with("Beat 2 of 13") and marks(tab) == ([1], [])
  expect tab.is_disabled("Redo")
}

test "a line that's stilled early ends there, and is kept and won like any other" {
  tab = open_pond("/?pond=3")
  perform(tab, [crest(2, 2), :wait, trough(1, 3), crest(3, 1), :wait, trough(2, 2)])
  tab.click("Start over")
  tab.click("Remove touch")
  expect state(tab) == "8 0 2 0, Beat 0 of 4" and marks(tab) == ([3], [2])
  tab.reload()
  expect state(tab) == "8 0 2 0, Beat 0 of 4" and marks(tab) == ([3], [2])
  for _ in 0..4 { tab.click("Redo") }
  expect tab.is_visible("Best: 2 touches") and tab.is_disabled("Redo")
}

test "the notice for a mistyped address stays, and so does the first pond's coaching" {
  tab = open_pond("/?pond=1")
  perform(tab, [:wait, crest(1, 1)])
  tab.click("Undo")
  tab.visit("/?pond=16")
  coaching = advice(tab)
  tab.click("Remove touch")
  expect marks(tab) == ([], []) and advice(tab) == coaching and tab.count(css(".notice")) == 1
}

test "a removal is the latest change to its pond, and doesn't disturb another tab" {
  first = open_pond("/?pond=3")
  perform(first, [crest(2, 2), trough(1, 1)])
  first.click("Start over")
  second = open_pond("/?pond=3")
  second.click("Redo")
  first.click("Remove touch")
  expect marks(second) == ([0], [1])
  second.reload()
  expect state(second) == "8 0 2 0, Beat 0 of 13" and marks(second) == ([], [1])
}

test "on a phone it's big enough for a finger, and nothing shifts as it's enabled or disabled" {
  tab = open_pond("/?pond=3")
  tab.resize(390, 760)
  parts = css("main, .squares, .timeline, button")
  before = tab.bounding_boxes(parts)
  button = tab.bounding_box("Remove touch")
  expect button.width >= 44.0 and button.height >= 44.0 and before[0].height <= 760.0
  perform(tab, [crest(2, 2)])
  for target in ["Undo", "Remove touch"] {
    tab.click(target)
    expect tab.is_enabled("Remove touch") == (target == "Undo")
    expect tab.bounding_boxes(parts) == before
  }
}

test "a press just past the timeline's end goes to its end, and removes nothing" {
  tab = open_pond("/?pond=3")
  perform(tab, [crest(2, 2)])
  tab.click("Undo")
  tab.point_at("Timeline", tab.bounding_box("Timeline").width + 12.0, 30.0)
  tab.pointer_down()
  tab.pointer_up()
  expect state(tab).ends_with("Beat 12 of 12") and marks(tab) == ([0], [])
}

fn open_two_touches() -> BrowserTab {
  tab = open_pond("/?pond=4")
  perform(tab, [:wait, trough(1, 1), :wait, :wait, crest(4, 3)])
  expect figures(tab) == "4 2 3 5"
  tab
}

test "Delete and Backspace remove a touch from the pond, and the new line is kept" {
  set_time_limit(120s)
  tab = open_two_touches()
  choose(tab, 1)
  if each("nothing", "a square") == "a square" { tab.focus(square(2, 2)) }
  tab.press(each("Delete", "Backspace"))
  expect state(tab) == "12 0 3 1, Beat 1 of 16" and marks(tab) == ([4], [])
  tab.reload()
  expect state(tab) == "12 0 3 1, Beat 1 of 16" and marks(tab) == ([4], [])
  choose(tab, 4)
  tab.click("Redo")
  expect figures(tab) == "8 1 3 5"
}

test "on the timeline, they remove a touch only at its mark" {
  set_time_limit(120s)
  key = each("Backspace", "Delete")
  tab = open_two_touches()
  tab.press_in(square(2, 2), "tab")
  for pressed in ["left", "left", key] { tab.press(pressed) }
  expect state(tab) == "8 1 3 3, Beat 3 of 16" and marks(tab) == ([4], [1])
  for pressed in ["PageUp", key] { tab.press(pressed) }
  expect state(tab) == "8 1 3 4, Beat 4 of 13" and marks(tab) == ([], [1])
  expect tab.is_focused("Timeline")
}

test "with no touch to remove, the keys don't replace another tab's game" {
  first = open_pond("/?pond=3")
  first.press("space")
  second = open_pond("/?pond=3")
  second.press("space")
  for key in ["Delete", "Backspace"] { first.press(key) }
  first.reload()
  expect figures(first) == "8 0 2 2"
}

test "the keys remove nothing with Ctrl or Alt, or through a dialog" {
  tab = open_two_touches()
  choose(tab, 1)
  for key in ["ctrl+Backspace", "alt+Delete"] { tab.press(key) }
  tab.click("How to play")
  for key in ["Delete", "Backspace", "escape"] { tab.press(key) }
  expect marks(tab) == ([4], [1])
}

test "Space presses the button once it's been tabbed to, and then waits" {
  tab = open_two_touches()
  choose(tab, 1)
  tab.press_in("Timeline", "tab")
  expect tab.is_focused("Remove touch")
  tab.press("space")
  expect figures(tab) == "12 0 3 1" and marks(tab) == ([4], [])
  tab.press("space")
  expect figures(tab) == "12 0 3 2" and marks(tab) == ([4], [])
}
