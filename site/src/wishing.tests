// Pip wishes for Mango alone, and then for both tufts.
import test_tabs { BrowserTab, css, wait }
import ./helpers {
  center, color_at, drag, map_pip, open_game, outcome, speech, tap_each, text_of, tickle,
}
import ./scene/layout { Point }

with test_tabs

fn open_wishes() -> BrowserTab {
  tab = open_game()
  tap_each(tab, "A1")
  map_pip(tab)
  tab
}

test "the first wish comes after the last map, on a cleared arm" {
  tab = open_wishes()
  expect speech(tab).ends_with("Can you raise Mango, and no other tuft?")
  expect text_of(tab, "h2") == "Wish 1 of 2" and text_of(tab, ".goal") == "keep flat | ▲ raise"
  expect outcome(tab) == "The skin is at rest." and tab.is_disabled("Tickle!")
  expect tab.attribute(css(".atlas li:last-child svg"), "aria-label")
    == "Mango is ticklish at D2, E2, F2 and E3."

  // Cherry's badge is at the upper left of a patch, and Mango's is at the upper right.
  wait(200ms)
  badges = [Point { x: -8.0, y: -17.0 }, Point { x: 18.0, y: -17.0 }]
  expect badges.map(badge => color_at(tab, center("C2") + badge)) == ["#ff5d7a", "#fde8d4"]
  expect badges.map(badge => color_at(tab, center("E3") + badge)) == ["#fde8d4", "#ffb238"]
}

// The sky is clear, so anything that's drawn in it shows as opacity.
fn is_sky_clear_at(tab: BrowserTab, x: F64) -> Bool {
  pixel = helpers.on_arm(tab, Point { x, y: 176.0 })
  tab.color_at(css(helpers.arm), pixel.x, pixel.y).a == 0
}

test "only the wished tuft has an outline, and the picture gives nothing away before Tickle" {
  tab = open_wishes()
  tap_each(tab, "C2")
  wait(1s)
  expect is_sky_clear_at(tab, 505.0) and not is_sky_clear_at(tab, 665.0)
  expect color_at(tab, Point { x: 467.5, y: 344.0 }) == "#fde8d4"
  tab.click("Tickle!")
  wait(1s)
  expect color_at(tab, Point { x: 505.0, y: 176.0 }) == "#ff5d7a"
}

test "nothing is felt until Tickle, and moving a touch goes back to resting skin" {
  tab = open_wishes()
  tap_each(tab, "D2")
  expect outcome(tab) == "Ready to tickle with a feather on D2."
  expect tab.count(css(".verdict")) == 0
  tab.click("Tickle!")
  expect outcome(tab) == "Cherry and Mango stand up for a feather on D2."
  expect speech(tab) == "Not quite! Cherry stood up." and text_of(tab, ".verdict") == "✗ | ✓"
  expect tab.is_disabled("Tickle!")
  drag(tab, "D2 C2")
  expect outcome(tab) == "Ready to tickle with a feather on C2."
  tab.click("Tickle!")
  expect speech(tab) == "Not quite! Cherry stood up and Mango stayed flat."
  expect text_of(tab, "h2") == "Wish 1 of 2"
}

test "touches that the monster didn't think of grant its wish" {
  tab = open_wishes()
  tap_each(tab, "D2")
  tab.click("Ice cube")
  tickle(tab, "C2")
  expect text_of(tab, ".working") == "2 excitement − 2 calming = 0 | 2 excitement − 0 calming = 2"
  expect text_of(tab, "h2") == "Wish 1 of 2" and text_of(tab, ".verdict") == "✓ | ✓"
  tab.click("Next wish")
  expect text_of(tab, "h2") == "Wish 2 of 2" and outcome(tab) == "The skin is at rest."
  expect speech(tab) == "Can you raise all my tufts at once?"
}

test "a hint is offered after a miss, and leads to the wish" {
  tab = open_wishes()
  expect not tab.is_visible("Hint")
  tickle(tab, "A1")
  tab.click("Hint")
  expect outcome(tab) == "Ready to tickle with a feather on E3."
  tab.click("Tickle!")
  expect tab.is_visible("Next wish")
}
