// Wishes and their hints. Pip wishes for Mango alone, and then for both tufts.
import test_tabs { BrowserTab, css, wait }
import ./helpers {
  center, color_at, drag, map_pip, open_game, open_mapped, outcome, speech, tap_each, text_of,
  tickle,
}
import ./rules/visitors
import ./scene/layout { Point }

with test_tabs

fn open_wishes() -> BrowserTab {
  tab = open_game()
  tap_each(tab, "A1")
  map_pip(tab)
  tab
}

test "the first wish comes after the last map, on a cleared arm" {
  tab = open_wishes()
  expect speech(tab).ends_with("Can you raise Mango, and no other tuft?")
  expect text_of(tab, "h2") == "Wish 1 of 2" and text_of(tab, ".goal") == "keep flat | ▲ raise"
  expect outcome(tab) == "The skin is at rest." and tab.is_disabled("Tickle!")
  expect tab.attribute(css(".atlas li:last-child svg"), "aria-label")
    == "Mango is ticklish at D2, E2, F2 and E3."

  // Cherry's badge is at the upper left of a patch, and Mango's is at the upper right.
  wait(200ms)
  badges = [Point { x: -8.0, y: -17.0 }, Point { x: 18.0, y: -17.0 }]
  expect badges.map(badge => color_at(tab, center("C2") + badge)) == ["#ff5d7a", "#fde8d4"]
  expect badges.map(badge => color_at(tab, center("E3") + badge)) == ["#fde8d4", "#ffb238"]
}

// The sky is clear, so anything that's drawn in it shows as opacity.
fn is_sky_clear_at(tab: BrowserTab, x: F64) -> Bool {
  pixel = helpers.on_arm(tab, Point { x, y: 176.0 })
  tab.color_at(css(helpers.arm), pixel.x, pixel.y).a == 0
}

test "only the wished tuft has an outline, and the picture gives nothing away before Tickle" {
  tab = open_wishes()
  tap_each(tab, "C2")
  wait(1s)
  expect is_sky_clear_at(tab, 505.0) and not is_sky_clear_at(tab, 665.0)
  expect color_at(tab, Point { x: 467.5, y: 344.0 }) == "#fde8d4"
  tab.click("Tickle!")
  wait(1s)
  expect color_at(tab, Point { x: 505.0, y: 176.0 }) == "#ff5d7a"
}

test "nothing is felt until Tickle, and moving a touch goes back to resting skin" {
  tab = open_wishes()
  tap_each(tab, "D2")
  expect outcome(tab) == "Ready to tickle with a feather on D2."
  expect tab.count(css(".verdict")) == 0
  tab.click("Tickle!")
  expect outcome(tab) == "Cherry and Mango stand up for a feather on D2."
  expect speech(tab) == "Not quite! Cherry stood up." and text_of(tab, ".verdict") == "✗ | ✓"
  expect tab.is_disabled("Tickle!")
  drag(tab, "D2 C2")
  expect outcome(tab) == "Ready to tickle with a feather on C2."
  tab.click("Tickle!")
  expect speech(tab) == "Not quite! Cherry stood up and Mango stayed flat."
  expect text_of(tab, "h2") == "Wish 1 of 2"
}

test "touches that the monster didn't think of grant its wish" {
  tab = open_wishes()
  tap_each(tab, "D2")
  tab.click("Ice cube")
  tickle(tab, "C2")
  expect text_of(tab, ".working") == "2 excitement − 2 calming = 0 | 2 excitement − 0 calming = 2"
  expect text_of(tab, "h2") == "Wish 1 of 2" and text_of(tab, ".verdict") == "✓ | ✓"
  tab.click("Next wish")
  expect text_of(tab, "h2") == "Wish 2 of 2" and outcome(tab) == "The skin is at rest."
  expect speech(tab) == "Can you raise all my tufts at once?"
}

test "a hint is offered after a miss, and leads to the wish" {
  tab = open_wishes()
  expect not tab.is_visible("Hint")
  tickle(tab, "A1")
  tab.click("Hint")
  expect outcome(tab) == "Ready to tickle with a feather on E3."
  tab.click("Tickle!")
  expect tab.is_visible("Next wish")
}

test "hints add a touch at a time, and lead to each of Nib's wishes" {
  set_time_limit(120s)
  tab = open_mapped(2, 3)
  tickle(tab, "A4")
  for i, hints in [1, 2, 3] {
    if i > 0 { tab.click("Next wish") }
    for count in 1..=hints {
      tab.click("Hint")
      expect text_of(tab, ".count") == "{count} of 3"
        and outcome(tab).starts_with("Ready to tickle")
      expect speech(tab).starts_with("Psst! That should do it.") == (count == hints)
    }

    tab.click("Tickle!")
  }

  expect text_of(tab, ".earned p") == "Every wish granted | No wrong maps"
}

// Misses the visitor's first wish, and takes every hint. Gives what each left on the arm.
fn hints_for_each_wish(number: Size) -> List<List<Text>> {
  tab = open_mapped(number, visitors.monster_numbered(number).tufts.size)
  tickle(tab, "A1")
  var all = List<List<Text>>()
  for wish in 0..3 {
    if wish > 0 { tab.click("Next wish") }
    var hints = List<Text>()
    while hints.size < 4 and speech(tab) != "Psst! That should do it. Press Tickle!" {
      tab.click("Hint")
      hints.push(outcome(tab).replace("Ready to tickle with ", ""))
    }

    all.push(hints)
    tab.click("Tickle!")
  }

  expect text_of(tab, "h2").ends_with("is tickled pink!")
  all
}

test "Wobwick's hints give no touch that does nothing, and the earlier of two that would do" {
  set_time_limit(120s)
  hints = hints_for_each_wish(9)
  expect hints[0] == ["a stroke to the shoulder on F3."]
  expect hints[1] == [
    "a stroke to the shoulder on F3.",
    "a stroke to the shoulder on F3 and a stroke to the shoulder on D3.",
  ]
}

test "Plondle's hints take two touches for one wish, and all three for the next" {
  set_time_limit(120s)
  hints = hints_for_each_wish(6)
  expect hints[1] == [
    "a stroke to the shoulder on G3.",
    "a stroke to the shoulder on G3 and a stroke to the shoulder on C2.",
  ]
  expect hints[2] == [
    "a stroke to the shoulder on C3.",
    "a stroke to the shoulder on C3 and a stroke to the hand on G1.",
    "a stroke to the shoulder on C3, a stroke to the hand on G1 and a feather on D3.",
  ]
}
