// In play, a double click or a held key is one press, except that Wait, Undo and Redo count each.
import test_tabs { BrowserTab, css }
import ./keys
import ./tab { hold, open_pond, square, visit_afresh }

with test_tabs

type Position = strayed | taken_back | won

// The keyboard's cursor is left on a square of water.
fn set_up(tab: BrowserTab, position: Position) {
  visit_afresh(tab, if position == :won { "/?pond=1" } else { "/?pond=3" })
  for key in ["space", "space", "up", "down", "enter"] { tab.press(key) }
  if position == :taken_back {
    for key in ["space", "z", "z"] { tab.press(key) }
  }
}

fn screen_after(tab: BrowserTab, position: Position, steps: fn()) -> Text {
  set_up(tab, position)
  steps()
  tab.screen()
}

test "a double click on a control or a square does what one click does" {
  set_time_limit(300s)
  position = each(Position.all)
  tab = open_pond("/")
  set_up(tab, position)
  for target in tab.texts(css(":is(.removal, .controls) button:enabled")) + [square(1, 1)] {
    clicks = if target is "Wait a beat" | "Undo" | "Redo" { 2 } else { 1 }
    expect screen_after(tab, position, () => tab.double_click(target))
      == screen_after(tab, position, () => {
        for _ in 0..clicks { tab.click(target) }
      })
  }
}

test "holding a key does what one press does" {
  set_time_limit(300s)
  position = each(Position.all)
  tab = open_pond("/")
  for key in keys.commands.map(command => Text(command.keys)) + ["enter", "ContextMenu"] {
    presses = if key is "space" | "z" | "y" { 2 } else { 1 }
    expect screen_after(tab, position, () => hold(tab, key)) == screen_after(tab, position, () => {
      for _ in 0..presses { tab.press(key) }
    })
  }
}
