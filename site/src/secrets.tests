// The page mustn't give the puzzle away. These tests make trials that the player shouldn't be able
// to tell apart, and compare all the text and the parts of the picture that could show a result.
import test_tabs { BrowserTab, css, wait }
import ./helpers { center, color_at, open_mapped, outcome, point_on_arm, speech, tap_each, text_of }
import ./scene/layout { Point }

with test_tabs

// Nib's Cherry is ticklish at C2, C3 and D3. Mango is ticklish at D3 and calmed at D2, and Lime is
// ticklish at F2 and calmed at G2. Nib wishes for Lime, then for Mango, and then for both.
const nib_number = 2

data Glimpse { text: Text, element_count: Int, colors: List<Text> }

// The page, less the name of the patch that's touched. The colors are those of the mouth, and of
// where each tuft stands and its nerve arrives.
fn glimpse(tab: BrowserTab, touched: Str) -> Glimpse {
  wait(100ms)
  var points: List<Point> = [Point { x: 158.0, y: 245.0 }]
  for tuft in 0..3 {
    root = layout.root_of(tuft, 3)
    points.extend([root + Point { y: -72.0 }, root + Point { y: 24.0 }])
  }

  Glimpse {
    text: tab.screen().replace(" on {touched}.", ".").replace("\n{touched}", "\n"),
    element_count: tab.count(css(".page *:not(.mark)")),
    colors: points.map(point => color_at(tab, point)),
  }
}

// Drags one touch over these patches, and gives what's seen at each.
fn glimpses_along(tab: BrowserTab, path: Str) -> List<Glimpse> {
  var seen = List<Glimpse>()
  for name in path.words() {
    point_on_arm(tab, center(name))
    if seen.is_empty() { tab.pointer_down() }
    seen.push(glimpse(tab, name))
  }

  tab.pointer_up()
  seen
}

fn expect_alike(seen: [Glimpse]) {
  for other in seen[1..] { expect other == seen[0] }
}

test "a touch that doesn't raise an unconfirmed tuft shows nothing of the zone that it's in" {
  set_time_limit(120s)
  tab = open_mapped(nib_number, 1)

  // These trials are all noted first, so that the notebook has as many at each glimpse.
  for (tool, path) in [("Ice cube", "A2 D2 F2 C2"), ("Feather", "A2 D2 G2")] {
    tab.click(tool)
    helpers.drag(tab, path)
    tab.click("Clear")
  }

  expect_alike(glimpses_along(tab, "A2 D2 G2"))
  tab.click("Clear")
  tab.click("Ice cube")
  seen = glimpses_along(tab, "A2 D2 F2 C2")
  expect_alike(seen[..3])

  // Cherry has been confirmed, so its nerve does show.
  expect seen[3].colors != seen[0].colors
}

// Pip's Cherry is plain at B2, and Bramble's is calmed there. Both are ticklish at C2.
test "two monsters' tufts that acted alike get the same marks, counts and doubts" {
  set_time_limit(120s)
  tab = helpers.open_game()
  tab.click("Doubts")
  var seen = List<List<Text>>()
  for name in ["Pip", "Bramble"] {
    tab.click(name)
    helpers.drag(tab, "A2 B2 C2")
    helpers.drag(tab, "E2 F2")
    blank = text_of(tab, "#tally")
    helpers.paint(tab, "C2")
    kinds =
      [".rose", ".lay", ".patch:has(.doubt)"].map(kind => helpers.patches_in(tab, "#map {kind}"))
    seen.push([blank, text_of(tab, "#tally, #doubts, .taste, .sweeps")] + kinds)
  }

  expect seen[0] == seen[1] and seen[0][4].contains("B2")
}

test "a right map looks no different from a wrong one until it's checked" {
  set_time_limit(120s)
  tab = open_mapped(nib_number, 0)
  tap_each(tab, "C2")
  var seen = List<Glimpse>()
  for path in ["C2 C3", "D3", "E3"] {
    helpers.paint(tab, path)
    tab.hover("Clear")
    sample = glimpse(tab, "C2")
    seen.push(Glimpse { ..sample, text: sample.text.replace("+2 ", "").replace("+2", "") })
  }

  expect_alike(seen)
}

test "touches that would grant a wish look like those that wouldn't, before a miss and after" {
  set_time_limit(120s)
  tab = open_mapped(nib_number, 3)
  tab.click("Ice cube")
  seen = glimpses_along(tab, "A2 C2 D2 G2")
  expect_alike(seen)
  tab.click("Tickle!")
  expect glimpse(tab, "G2").colors != seen[0].colors
  tab.click("Next wish")
  tab.click("Feather")
  helpers.tickle(tab, "D3")
  expect speech(tab) == "Not quite! Cherry stood up."
  tab.click("Ice cube")
  expect_alike(glimpses_along(tab, "A2 G2 C2"))
  tab.click("Tickle!")
  expect tab.is_visible("Next wish")
}

// The class and the style of this element and those inside it, apart from the maps' patches.
fn looks_of(tab: BrowserTab, selector: Str) -> List<Text> {
  var looks =
    ["class", "style"].map(name => "{selector}: {tab.attribute(css(selector), name) else ""}")
  for child in 1..=tab.count(css("{selector} > :not(.patch)")) {
    looks.append(looks_of(tab, "{selector} > :nth-child({child})"))
  }

  looks
}

test "before Tickle, a feather that would raise Mango lights up no more than one that wouldn't" {
  set_time_limit(120s)
  tab = open_mapped(0, 2)
  var seen = List<List<Text>>()
  for name in ["F2", "A1"] {
    tap_each(tab, name)
    expect outcome(tab) == "Ready to tickle with a feather on {name}."
    seen.push(looks_of(tab, ".notebook"))
    tab.click("Clear")
  }

  expect seen[0] == seen[1]
}
