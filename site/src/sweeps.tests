// Bramble's Cherry is ticklish at C2 and calmed all round it. Mango is calmed at C2.
import test_tabs { BrowserTab, css, role, wait }
import ./helpers {
  arm, drag, open_game, outcome, patches_in, sweep_bramble, tally, tap_each, text_of,
}

with test_tabs

const first_sweep = ".sweeps li:first-child button"

fn open_swept() -> BrowserTab {
  tab = open_game()
  tab.click("Bramble")
  sweep_bramble(tab)
  tab
}

fn listed(tab: BrowserTab) -> Text { text_of(tab, ".sweeps li") }

// The patches where the tuft stood up, and those where it lay flat.
fn marks(tab: BrowserTab) -> (Text, Text) {
  (patches_in(tab, "#map .rose"), patches_in(tab, "#map .lay"))
}

test "sweeps are kept, and one that's chosen shows its marks for any tuft, and is carried on" {
  set_time_limit(120s)
  tab = open_swept()
  both = "Feather beside a feather on C2 3 marks | Feather alone 3 marks"
  expect listed(tab) == both
  tab.reload()
  tab.click("Nib")
  expect listed(tab) == ""
  tab.click("Bramble")
  expect listed(tab) == both and outcome(tab) == "The skin is at rest."
  expect marks(tab) == ("C2", "D2 E2")

  tab.click("Ice cube")
  tab.click(css(first_sweep))
  expect outcome(tab) == "Cherry stands up for a feather on C2."
  expect text_of(tab, `.tool[aria-pressed="true"]`) == "Feather" and marks(tab) == ("E2 F2", "D2")
  tab.click(role(:tab, "Mango"))
  expect marks(tab) == ("", "D2 E2 F2")
  tap_each(tab, "G2")
  expect listed(tab) == "Feather beside a feather on C2 4 marks | Feather alone 3 marks"
  expect tally(tab).contains(" your 7 trials ")

  tab.click("Clear")
  tap_each(tab, "F2 C2")
  expect listed(tab) == "Feather alone 4 marks | Feather beside a feather on C2 4 marks"
  expect tally(tab).contains(" your 8 trials ")
}

test "choosing a sweep or taking a touch off doesn't reorder the list, and keys can choose" {
  tab = open_swept()
  tap_each(tab, "C2")
  tab.press_in(css(".sweeps li:last-child button"), "enter")
  expect outcome(tab) == "The skin is at rest." and marks(tab) == ("C2", "D2 E2 F2")
  expect listed(tab) == "Feather beside a feather on C2 3 marks | Feather alone 4 marks"
  expect text_of(tab, `.sweeps [aria-current="true"]`) == "Feather alone 4 marks"
}

test "a sweep names its other touches, which are noted when it's chosen" {
  tab = open_game()
  tab.click("Ice cube")
  tap_each(tab, "A1")
  tab.click("Stroke to hand")
  tap_each(tab, "C2")
  drag(tab, "A1 B1")
  expect listed(tab) == "Ice cube beside a stroke to the hand on C2 2 marks"
  tab.click(css(first_sweep))
  tab.click("Stroke to hand")
  tab.click("Clear")
  expect marks(tab) == ("C2", "")
}

test "on a phone, choosing a sweep brings the arm into view" {
  tab = open_swept()
  tab.resize(390, 700)
  tab.tap(css(first_sweep))
  wait(1s)
  expect tab.bounding_box(css(arm)).y >= 0.0 and not tab.overflows_horizontally(css("html"))
}

test "random clicking in a notebook that has sweeps never breaks the page" {
  set_time_limit(120s)
  tab = open_swept()
  tab.set_frame_rate(1)
  tab.click("Doubts")
  tab.run_random_steps(60)
  expect tab.is_visible("The Ticklish Monster")
}
