// A page test can't listen, so test/giggles.mjs has what's heard.
import test_tabs { role }
import ./helpers { open_game }

with test_tabs

test "the sound stays off once it has been turned off" {
  tab = open_game()
  expect tab.attribute(role(:button, "Sound"), "aria-pressed") == "true"
  tab.click("Sound")
  tab.reload()
  expect tab.attribute(role(:button, "Sound"), "aria-pressed") == "false"
}
