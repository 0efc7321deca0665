// Which trials the notebook remembers. Pip's Cherry is ticklish at C2, D2 and D3.
import test_tabs { css }
import ./helpers {
  drag, filler_notes, noted_save, open_game, open_save, outcome, paint, patches_in, saved_notes,
  speech, tally, tap_each,
}

with test_tabs

test "each step of a drag is noted, and what's left of a trial, and the answer to a wrong map" {
  tab = open_game()
  drag(tab, "A1 B1")
  tab.click("Ice cube")
  tap_each(tab, "H4 B1 H4")
  paint(tab, "C2 D2")
  tab.click("Check Cherry's map")
  tab.click("Clear")
  expect saved_notes(tab, 0) == ["fA1", "fB1", "fB1 iH4", "iH4", "fD3"]
}

test "a fourth touch that's refused isn't noted" {
  tab = open_game()
  tap_each(tab, "A1 B1 C1 D2")
  expect speech(tab).starts_with("Three at once")
  expect tally(tab) == "All 3 of your trials agree with this map."
  expect saved_notes(tab, 0) == ["fA1", "fA1 fB1", "fA1 fB1 fC1"]
}

test "marks survive a reload and a change of monster, on a bare arm" {
  tab = open_game()
  drag(tab, "B2 C2")
  tab.reload()
  tab.click("Nib")
  expect tab.count(css("#map .mark")) == 0
  tab.click("Pip")
  expect patches_in(tab, "#map .rose") == "C2" and patches_in(tab, "#map .lay") == "B2"
  expect outcome(tab) == "The skin is at rest."
}

test "the oldest of 1,000 notes makes way for a new one, unless it has been tried again" {
  tab = open_save(noted_save(["fC2", "fD2"] + filler_notes(998)))
  is_tried_again = each(false, true)
  if is_tried_again { tap_each(tab, "C2 C2") }
  expect patches_in(tab, "#map .rose") == "C2 D2"
  tap_each(tab, "A2")
  expect patches_in(tab, "#map .rose") == if is_tried_again { "C2" } else { "D2" }
  expect tally(tab) == "1 of your 1,000 trials goes against this map."
}
