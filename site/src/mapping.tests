// Pip's Cherry is ticklish at C2, D2 and D3, and Mango at D2, E2, E3 and F2.
import test_tabs { BrowserTab, css, role, wait }
import ./helpers {
  center, color_at, drag, map, open_game, open_laptop, outcome, paint, patches_in, speech, tally,
  tap_each, text_of,
}
import ./scene/layout { Point }

with test_tabs

test "a sweep is noted for every tuft, on the map and on the arm" {
  tab = open_game()
  drag(tab, "B2 C2 D2 E2 F2 G2")
  expect patches_in(tab, "#map .rose") == "C2 D2" and patches_in(tab, "#map .lay") == "B2 E2 F2 G2"
  expect patches_in(tab, "#map .touched") == "G2"
  expect text_of(tab, "#legend") == "Marks for a feather, alone: ▲ Cherry stood up, • it lay flat."
  wait(200ms)
  expect color_at(tab, center("C2")) == "#ff5d7a" and color_at(tab, center("E2")) != "#ff5d7a"
  tab.click(role(:tab, "Mango"))
  expect patches_in(tab, "#map .rose") == "D2 E2 F2"
}

test "a second touch starts a sweep of its own" {
  tab = open_game()
  drag(tab, "B2 C2")
  tab.click("Ice cube")
  drag(tab, "D1 D2 D3")
  expect patches_in(tab, "#map .rose") == "D1" and patches_in(tab, "#map .lay") == "D2 D3"
  expect text_of(tab, "#legend")
    == "Marks for an ice cube, plus C2: ▲ Cherry stood up, • it lay flat."
}

test "each tuft keeps its own paint, which shows on the arm" {
  tab = open_game()
  paint(tab, "A1 B1 C1")
  tab.click("Calming")
  paint(tab, "C1 D1")
  tab.click("Erase")
  paint(tab, "A1")
  tab.point_at(css(map), center("B1").x, center("B1").y)
  tab.type("Cherry answers to", "strokes_in")
  tab.click(role(:tab, "Mango"))
  expect patches_in(tab, "#map .ticklish") == "" and tab.value("Mango answers to") == "anything"
  tab.click(role(:tab, "Cherry"))
  expect patches_in(tab, "#map .ticklish") == "B1" and patches_in(tab, "#map .calming") == "C1 D1"
  expect tab.value("Cherry answers to") == "strokes_in"
  wait(200ms)
  expect ["A1", "B1", "C1"].map(name => color_at(tab, center(name)))
    == ["#fde8d4", "#ff5d7a", "#8a97ab"]
}

test "the keyboard can paint" {
  tab = open_game()
  tab.focus(css(map))
  for key in ["right", "space", "down", "enter", "down"] { tab.press(key) }
  expect patches_in(tab, "#map .ticklish") == "B1 B2"
}

test "a second finger paints nothing" {
  tab = open_game()
  tab.resize(390, 800)
  tab.finger_down(css(map), center("A1").x, center("A1").y)
  tab.finger_down(css(map), center("H4").x, center("H4").y, finger: 2)
  tab.finger_move(css(map), center("G4").x, center("G4").y, finger: 2)
  tab.finger_up(finger: 2)
  tab.finger_move(css(map), center("B1").x, center("B1").y)
  tab.finger_up()
  expect patches_in(tab, "#map .ticklish") == "A1 B1"
}

test "a map can't be checked until it has a ticklish spot" {
  tab = open_game()
  expect tab.is_disabled("Check Cherry's map")
  paint(tab, "A1")
  expect tab.is_enabled("Check Cherry's map")
}

test "the monster answers a wrong map by showing a trial that goes the other way" {
  tab = open_game()
  paint(tab, "C2 D2")
  tab.click("Check Cherry's map")
  expect speech(tab) == "Ooh! Your map says Cherry lies flat for a feather on D3. But it stands up!"
  expect outcome(tab) == "Cherry stands up for a feather on D3."
  paint(tab, "D3 E3")
  tab.click("Check Cherry's map")
  expect speech(tab) == "Hmm. Your map says Cherry stands up for a feather on E3. But it lies flat!"
  expect outcome(tab) == "Mango stands up for a feather on E3."
  expect tab.count(css("#working")) == 0
}

test "the monster objects to a map only until it has been repainted to agree with the trial" {
  tab = open_game()
  paint(tab, "C2 D2")
  tab.click("Check Cherry's map")
  paint(tab, "H4")
  expect speech(tab).starts_with("Ooh! Your map says Cherry lies flat for a feather on D3.")
  paint(tab, "D3")
  expect speech(tab).starts_with("Why am I")
  expect outcome(tab) == "Cherry stands up for a feather on D3."
}

test "an objection outlasts a press, but not Clear, a sweep or another map, and Show me repeats it" {
  set_time_limit(120s)
  tab = open_laptop()
  objection = "Ooh! Your map says Cherry lies flat for a feather on D3. But it stands up!"
  drag(tab, "A1 B1")
  paint(tab, "C2 D2")
  tab.click("Check Cherry's map")
  expect speech(tab) == objection
  tap_each(tab, "H4")
  expect speech(tab) == objection
  expect outcome(tab) == "Cherry stands up for a feather on D3 and a feather on H4."
  for ending in ["Clear", css(".sweeps button span", text: "Feather alone"), role(:tab, "Mango")] {
    tab.click(ending)
    expect speech(tab).starts_with("Why am I")
    if ending == role(:tab, "Mango") { tab.click(role(:tab, "Cherry")) }
    tab.click("Show me")
    expect speech(tab) == objection
  }
}

test "choosing the right touch settles an objection too" {
  tab = open_game()
  paint(tab, "C2 D2 D3")
  tab.type("Cherry answers to", "strokes_in")
  tab.click("Check Cherry's map")
  tab.type("Cherry answers to", "strokes_out")
  expect speech(tab).starts_with("Ooh! Your map says Cherry lies flat for a feather on C2.")
  tab.type("Cherry answers to", "anything")
  expect speech(tab).starts_with("Why am I")
}

test "a right map is locked, and shows the tuft's sums" {
  tab = open_game()
  paint(tab, "C2 D2 D3")
  tab.click("Check Cherry's map")
  expect speech(tab) == "Yes! That's exactly how Cherry feels."
  paint(tab, "A1")
  expect patches_in(tab, "#map .ticklish") == "C2 D2 D3"
  tap_each(tab, "C2")
  tab.click("Ice cube")
  tap_each(tab, "D2 D3")
  expect text_of(tab, "#working") == "2 excitement − 4 calming = −2"
  tab.click("Next tuft")
  expect text_of(tab, "#threshold") == "Mango rises at 2 or more."
  expect tab.texts(role(:tab)) == ["Cherry (mapped)", "Mango"]
}

test "a tuft's nerve shows only once its map is right, and is dark when it calms" {
  tab = open_game()
  tab.set_reduced_motion(true)
  tap_each(tab, "C2")

  // This is halfway along the curve from C2 to Cherry, in the middle of D1.
  on_nerve = Point { x: 467.5, y: 344.0 }
  wait(200ms)
  expect color_at(tab, on_nerve) == "#fde8d4"
  paint(tab, "C2 D2 D3")
  tab.click("Check Cherry's map")
  wait(200ms)
  expect color_at(tab, on_nerve) == "#ff5d7a"
  tab.click("Ice cube")
  tap_each(tab, "C2 C2")
  wait(200ms)
  expect color_at(tab, on_nerve) == "#2a1a45"
}

test "a blank map starts with the ticklish brush" {
  tab = open_game()
  tab.click("Calming")
  tab.click(role(:tab, "Mango"))
  paint(tab, "A1")
  expect patches_in(tab, "#map .ticklish") == "A1"
}

test "on a phone, a wrong map brings the monster's answer into view" {
  tab = open_game()
  tab.resize(390, 700)
  tab.click("Ticklish")
  paint(tab, "A1")
  tab.click("Check Cherry's map")
  wait(1s)
  expect tab.bounding_box(css(".speech")).y >= -1.0
}

test "each map counts the trials against it, and Show me costs nothing" {
  set_time_limit(120s)
  tab = open_game()
  expect tally(tab) == "" and not tab.is_visible("Show me")
  drag(tab, "A2 B2 C2 D2 E2 F2 G2 H2")
  tab.click(role(:tab, "Mango"))
  expect tally(tab) == "3 of your 8 trials go against this map."
  tab.click(role(:tab, "Cherry"))
  expect tally(tab) == "2 of your 8 trials go against this map."
  tab.click("Show me")
  expect outcome(tab) == "Cherry and Mango stand up for a feather on D2."
  expect speech(tab) == "Ooh! Your map says Cherry lies flat for a feather on D2. But it stands up!"
  paint(tab, "D2")
  expect speech(tab).starts_with("Why am I")
  expect tally(tab) == "1 of your 8 trials goes against this map."
  paint(tab, "C2")
  expect tally(tab) == "All 8 of your trials agree with this map." and not tab.is_visible("Show me")
  helpers.map_pip(tab)
  helpers.tickle(tab, "F2")
  tab.click("Next wish")
  helpers.tickle(tab, "D2")
  expect tab.count(css(".earned")) == 3
}

test "Show me gives the fewest touches, and the count follows calming paint" {
  tab = open_game()
  tab.click("Bramble")
  helpers.sweep_bramble(tab)
  expect tally(tab) == "3 of your 6 trials go against this map."
  tab.press_in("Show me", "enter")
  expect outcome(tab) == "Cherry stands up for a feather on C2."
  paint(tab, "C2")
  expect tally(tab) == "1 of your 6 trials goes against this map."
  tab.click("Show me")
  expect speech(tab)
    == "Hmm. Your map says Cherry stands up for a feather on C2 and a feather on D2. But it lies flat!"
  tab.click("Calming")
  paint(tab, "D2")
  expect tally(tab) == "All 6 of your trials agree with this map."
}

test "one trial is spoken of as one, and a confirmed map has no count" {
  tab = open_game()
  tap_each(tab, "C2")
  expect tally(tab) == "Your one trial goes against this map."
  paint(tab, "C2 D2 D3")
  expect tally(tab) == "Your one trial agrees with this map."
  tab.click("Check Cherry's map")
  expect tab.count(css("#tally")) == 0
}

test "on a phone, Show me brings the monster's answer into view" {
  tab = open_game()
  tab.resize(390, 700)
  tap_each(tab, "C2")
  tab.click("Ticklish")
  tab.tap("Show me")
  wait(1s)
  expect speech(tab).starts_with("Ooh!") and tab.bounding_box(css(".speech")).y >= -1.0
}

// The patches that have no "?".
fn sure_patches(tab: BrowserTab) -> Text { patches_in(tab, "#map .patch:not(:has(.doubt))") }

fn is_stroke_in_doubt(tab: BrowserTab) -> Bool {
  is_shown = text_of(tab, ".taste .doubt") == "?"
  expect is_shown == (tab.attribute(css("select"), "aria-description") == "In doubt")
  is_shown
}

test "doubts show while every trial agrees, and nothing of the notebook outlasts the last map" {
  set_time_limit(120s)
  tab = open_game()
  drag(tab, "A2 B2 C2 D2 E2 F2 G2 H2")
  paint(tab, "C2 D2")
  expect not tab.is_checked("Doubts") and tab.count(css(".doubt")) == 0
  tab.click("Doubts")
  expect sure_patches(tab) == "C2 D2" and not is_stroke_in_doubt(tab)
  tab.click("Check Cherry's map")
  expect outcome(tab) == "Cherry stands up for a feather on D3."
  expect tally(tab) == "1 of your 9 trials goes against this map." and tab.count(css(".doubt")) == 0

  helpers.map_pip(tab)
  notebook = css(".mark, .sweeps, #tally, .doubt")
  tap_each(tab, "F2")
  expect tab.count(notebook) == 0
  tab.click("Tickle!")
  expect tab.count(notebook) == 0
  tab.click("Next wish")
  helpers.tickle(tab, "D2")
  expect text_of(tab, ".earned p") == "Every wish granted | No missed wishes"
  tap_each(tab, "C2")
  tab.click("Start over")
  expect tab.count(css(".mark, .sweeps li")) == 0 and tally(tab) == ""
  expect sure_patches(tab) == ""
  tab.reload()
  expect not tab.is_checked("Doubts")
}

test "doubts show on the arm and to a screen reader, and keys can turn them on" {
  set_time_limit(120s)
  tab = open_game()
  tab.click("Bramble")
  helpers.sweep_bramble(tab)
  paint(tab, "C2")
  tab.click("Calming")
  paint(tab, "D2")
  tab.press_in("Doubts", "space")
  expect sure_patches(tab) == "C2 D2 E2"
  expect text_of(tab, "#doubts")
    .starts_with("In doubt: A1, B1, C1, D1, E1, F1, G1, H1, A2, B2, F2, ")
  tab.press_in(css(map), "right")
  expect text_of(tab, "[aria-live].sr-only") == "E2, painted plain"
  tab.press("up")
  expect text_of(tab, "[aria-live].sr-only") == "E1, painted plain, in doubt"
  wait(200ms)
  badge = Point { x: 32.0, y: -8.0 }
  expect ["B2", "E2"].map(name => color_at(tab, center(name) + badge)) == ["#ffffff", "#fde8d4"]
}

test "the choice of stroke is in doubt until a trial rules the others out" {
  set_time_limit(120s)
  tab = open_game()
  tab.click("Swoosh")
  tab.click("Doubts")
  tab.click("Stroke to hand")
  drag(tab, "C2 D2 D3")
  paint(tab, "C2 D2 D3")
  expect tally(tab) == "All 3 of your trials agree with this map." and is_stroke_in_doubt(tab)
  expect text_of(tab, "#doubts").ends_with("H4 and the choice of stroke.")
  tab.click("Clear")
  tab.click("Feather")
  tap_each(tab, "C2")
  expect tally(tab) == "1 of your 4 trials goes against this map."
  tab.type("Cherry answers to", "strokes_out")
  expect tally(tab) == "All 4 of your trials agree with this map." and not is_stroke_in_doubt(tab)
  tab.click("Check Cherry's map")
  expect tab.is_visible("This map is right.") and tab.count(css(".doubt")) == 0
}

test "at 1366 by 768, the arm, the map, the count and Check are in view together" {
  set_time_limit(120s)
  tab = open_game()
  tab.resize(1366, 768)
  for name in ["Mumble", "Gran", "Visitor"] {
    tab.click(name)
    helpers.sweep_bramble(tab)
    tab.click(css(".sweeps li:first-child button"))
    wait(1s)
    boxes = tab.bounding_boxes(css("#arm, #map, #tally, .sheet .go"))
    expect boxes.size == 4 and boxes.all(box => box.y >= 0.0 and box.y + box.height <= 768.0)
  }
}

test "nothing moves as the count comes and changes, even with 1,000 notes" {
  set_time_limit(120s)
  tab = helpers.open_save(helpers.noted_save(helpers.filler_notes(each(0, 1000))))
  (width, height) = each((1366, 768), (360, 1400), (320, 1400))
  tab.resize(width, height)
  tab.click("Doubts")
  controls = css("#arm, #map, .brushes, select, .sheet .go")
  before = tab.bounding_boxes(controls)
  drag(tab, "C2 D2")
  expect tab.is_visible("Show me") and tab.bounding_boxes(controls) == before
  paint(tab, "C2 D2")
  expect tally(tab).starts_with("All ") and tab.bounding_boxes(controls) == before
  expect not tab.overflows_horizontally(css("html"))
}

test "on a phone that's 320 wide, all of Gran's notebook is on its paper" {
  tab = open_game()
  tab.resize(320, 640)
  tab.click("Gran")
  expect not tab.overflows_horizontally(css("html, .notebook, .tufts"))
  paper = tab.bounding_box(css(".notebook"))
  parts = tab.bounding_boxes(css(`.advice, [role="tab"], .switch, .patch, .brushes button, .go`))
  expect parts.all(part => paper.x <= part.x and part.x + part.width <= paper.x + paper.width)
}
