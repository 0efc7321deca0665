import test_tabs
import ./helpers { open_game, outcome, tap_each }

with test_tabs

test "the help opens and closes, and leaves the arm as it was" {
  tab = open_game()
  tap_each(tab, "C2")
  tab.click("How to play")
  expect tab.is_visible("How fur works") and tab.is_visible("Your notebook")
  expect tab.is_visible("A tuft's gauge")
  tab.click("Got it")
  expect not tab.is_visible("How fur works")
  expect outcome(tab) == "Cherry stands up for a feather on C2."
}
