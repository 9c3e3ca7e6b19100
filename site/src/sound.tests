import test_tabs
import ./tab { open_pond }

with test_tabs

test "sound stays off once it's been turned off" {
  tab = open_pond("/")
  tab.click("Turn sound off")
  tab.reload()
  expect tab.is_visible("Turn sound on")
}
