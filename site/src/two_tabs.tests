// Tabs that share a save, and tabs that were asleep when another saved.
import test_tabs { BrowserTab, open_tab }
import ./helpers {
  drag, grant_pip, map_pip, noted_save, open_game, open_save, outcome, paint, patches_in, pip_save,
  saved_notes, saved_sketch, saved_text, speech, stars_of, store_save, sweep_bramble, tally,
  tap_each, text_of, tickle,
}

with test_tabs

test "two tabs that play at once share their progress, and grant each wish once" {
  set_time_limit(120s)
  first = open_game()
  map_pip(first)
  second = open_tab("/")
  tap_each(first, "F2")
  tap_each(second, "E2")
  first.click("Tickle!")
  expect text_of(second, "h2") == "Wish 2 of 2"
  second.click("Tickle!")
  expect speech(second) == "Not quite! Cherry stayed flat."
  second.click("Nib")
  expect text_of(first, "h2") == "Wish 2 of 2"
}

test "a result stays in view while another tab plays with another monster" {
  first = open_game()
  map_pip(first)
  tickle(first, "D2")
  second = open_tab("/")
  second.click("Nib")
  expect speech(first) == "Not quite! Cherry stood up." and text_of(first, ".verdict") == "✗ | ✓"
}

type Answer = wrong_map | right_map | miss | hint | grant

fn get_answer(tab: BrowserTab, answer: Answer) {
  if answer is :wrong_map | :right_map {
    paint(tab, if answer == :right_map { "C2 D2 D3" } else { "C2" })
    tab.click("Check Cherry's map")
  } else {
    map_pip(tab)
    tickle(tab, if answer == :grant { "F2" } else { "D2" })
    if answer == :hint { tab.click("Hint") }
  }
}

test "another tab's saves take away an answer only when they change that monster's visit" {
  set_time_limit(180s)
  first = open_game()
  get_answer(first, each(Answer.wrong_map, :right_map, :miss, :hint, :grant))
  answered = first.screen()
  second = open_game()
  for _ in 0..2 { second.click("Sound") }
  second.click("Nib")
  paint(second, "A1")
  second.click("Check Cherry's map")
  expect first.screen() == answered

  repainted = pip_save(saved_sketch("A1", false), saved_sketch("A1", false))
  store_save(first, repainted)
  expect speech(first).starts_with("Why am I")
}

test "an objection goes as soon as another tab mends the map, and the next Check isn't put off" {
  set_time_limit(120s)
  first = open_game()
  get_answer(first, :wrong_map)
  paint(open_game(), "D2 D3")
  expect speech(first).starts_with("Why am I")
  first.click("Check Cherry's map")
  expect speech(first) == "Yes! That's exactly how Cherry feels."
}

test "touches that were there when another tab started over aren't noted until they change" {
  tab = open_game()
  map_pip(tab)
  tap_each(tab, "A1 B1 C1")
  store_save(tab, noted_save([]))
  tap_each(tab, "D2")
  expect saved_notes(tab, 0) == []
  drag(tab, "C1 D1")
  expect saved_notes(tab, 0) == ["fA1 fB1 fD1"]
}

test "two tabs keep each other's trials, and their own touches and objections" {
  first = open_game()
  paint(first, "C2 D2")
  first.click("Check Cherry's map")
  second = open_game()
  drag(second, "A1 B1")
  expect speech(first).starts_with("Ooh! Your map says Cherry lies flat for a feather on D3.")
  expect patches_in(first, "#map .touched") == "D3" and patches_in(first, "#map .lay") == "A1 B1"
  drag(first, "D3 D4")
  expect patches_in(second, "#map .touched") == "B1"
  expect saved_notes(second, 0) == ["fD3", "fA1", "fB1", "fD4"]
}

test "two tabs on Bramble each keep their own feather, and count each other's trials" {
  first = open_game()
  first.click("Bramble")
  sweep_bramble(first)
  first.click("Clear")
  second = open_game()
  tap_each(first, "A1")
  tap_each(second, "H4")
  for (tab, name) in [(first, "A1"), (second, "H4")] {
    expect outcome(tab) == "No tuft stands up for a feather on {name}."
    expect tally(tab) == "3 of your 8 trials go against this map."
  }
}

test "a tab that missed a save catches up, and doesn't try its touches on a wish that it never showed" {
  (cherry, mango) = (saved_sketch("C2 D2 D3", true), saved_sketch("D2 E2 E3 F2", true))
  tab = open_save(pip_save(cherry, mango))
  store_save(tab, pip_save(cherry, mango, wishes_granted: 1), is_heard: false)
  tickle(tab, "F2")
  expect speech(tab) == "Can you raise all my tufts at once?"
  expect outcome(tab) == "Ready to tickle with a feather on F2."
  tickle(tab, "C2")
  expect stars_of(tab, "Pip") == "3 stars"
}

test "a tab that missed a save doesn't check a map that it never showed" {
  mango = saved_sketch("D2 E2 E3 F2", true)
  tab = open_save(pip_save(saved_sketch("C2 D2 D3", false), mango))
  store_save(tab, pip_save(saved_sketch("C2", false), mango), is_heard: false)
  tab.click("Check Cherry's map")
  expect patches_in(tab, "#map .ticklish") == "C2" and speech(tab).starts_with("Why am I")
  paint(tab, "D2 D3")
  tab.click("Check Cherry's map")
  grant_pip(tab)
  expect stars_of(tab, "Pip") == "3 stars"
}

test "a tab that missed a save doesn't start over on paint that it never showed" {
  finished =
    pip_save(saved_sketch("C2 D2 D3", true), saved_sketch("D2 E2 E3 F2", true), wishes_granted: 2)
  repainted = pip_save(saved_sketch("C2 D2", false), saved_sketch("F2", false))
  tab = open_save(finished)
  store_save(tab, repainted, is_heard: false)
  tab.click("Start over")
  expect patches_in(tab, "#map .ticklish") == "C2 D2"
}

test "a tab that missed another's trials keeps them, and its Check isn't put off" {
  tab = open_game()
  paint(tab, "C2 D2")
  saved = saved_text(tab)
  store_save(tab, saved.replace(`"notebook":{}`, `"notebook":{"notes":["iH4"]}`), is_heard: false)
  tab.click("Check Cherry's map")
  expect speech(tab).starts_with("Ooh!") and saved_notes(tab, 0) == ["iH4", "fD3"]
}

test "a tab that missed the last map's check notes nothing" {
  tab = open_game()
  mapped = pip_save(saved_sketch("C2 D2 D3", true), saved_sketch("D2 E2 E3 F2", true))
  store_save(tab, mapped, is_heard: false)
  tap_each(tab, "F2")
  expect outcome(tab) == "Ready to tickle with a feather on F2." and saved_notes(tab, 0) == []
}

test "Show me doesn't object to a map that another tab has mended unheard" {
  tab = open_game()
  tap_each(tab, "C2")
  mended = pip_save(saved_sketch("C2", false), saved_sketch("", false))
  store_save(tab, mended, is_heard: false)
  tab.click("Show me")
  expect speech(tab).starts_with("Why am I") and patches_in(tab, "#map .ticklish") == "C2"
}
