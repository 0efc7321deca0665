import test_tabs { BrowserTab, css, wait }
import ./helpers {
  arm, center, color_at, drag, on_arm, open_game, open_mapped, outcome, paint, point_on_arm,
  store_save, stored_save, tap_each, text_of,
}
import ./rules/visitors
import ./scene/layout { Point }
import ./scene/tufts { tuft_colors }

with test_tabs

// The gauges in the order of the tufts, with a * after each that's lit.
fn gauges(tab: BrowserTab) -> Text {
  var readings = tab.texts(css(".gauges .reading"))
  for place in 0..readings.size {
    if tab.count(css(".gauges .lit:nth-child({place + 1})")) == 1 { readings[place].add("*") }
  }

  readings.join(", ")
}

fn open_finished(number: Size) -> BrowserTab {
  guest = visitors.monster_numbered(number)
  open_mapped(number, guest.tufts.size, wishes_done: guest.wishes.size)
}

// Puts just these touches on the arm.
fn gauges_for(tab: BrowserTab, tool: Str, names: Str) -> Text {
  if tab.is_enabled("Clear") { tab.click("Clear") }
  tab.click(tool)
  tap_each(tab, names)
  gauges(tab)
}

test "on a bare arm, each gauge says what its tuft needs" {
  tab = open_game()
  expect gauges(tab) == "needs 2, needs 2"
  expect text_of(tab, ".gauges .sr-only") == "Cherry: needs 2 | Mango: needs 2"
  tab.click("Gran")
  expect gauges(tab) == "needs 2, needs 2, needs 3, needs 2, needs 1"
}

test "a confirmed tuft's gauge keeps up with a drag, while another map is open" {
  set_time_limit(120s)
  tab = open_mapped(1, 1)
  expect text_of(tab, "#threshold") == "Mango rises at 2 or more."
  tap_each(tab, "C2")
  expect gauges(tab) == "2 of 2*, needs 2, needs 2"
  tap_each(tab, "D2")
  expect gauges(tab) == "1 of 2, needs 2, needs 2"
  tab.pointer_down()
  point_on_arm(tab, center("E2"))
  expect gauges(tab) == "2 of 2*, needs 2, needs 2"
  tab.pointer_up()
  tap_each(tab, "C2")
  expect gauges(tab) == "0 of 2, needs 2, needs 2"
  tab.click("Clear")
  expect gauges(tab) == "needs 2, needs 2, needs 2"
}

test "a tuft that stands up has no sum until its map is confirmed, even if the paint is right" {
  tab = open_game()
  tap_each(tab, "C2 D2")
  paint(tab, "C2 D2 D3")
  expect outcome(tab).starts_with("Cherry and Mango stand up") and gauges(tab) == "needs 2, needs 2"
  tab.click("Check Cherry's map")
  expect gauges(tab) == "4 of 2*, needs 2"
}

test "gauges follow the touches that the monster, a sweep or Show me puts on the arm" {
  set_time_limit(120s)
  tab = open_mapped(0, 1)
  tap_each(tab, "C2")
  drag(tab, "D3 D2")
  paint(tab, "E2 E3 F2")
  tab.click("Check Mango's map")
  expect outcome(tab).ends_with("for a feather on D2.") and gauges(tab) == "2 of 2*, needs 2"
  tab.click("Clear")
  tab.click(css(".sweeps li:first-child button"))
  expect outcome(tab).ends_with("for a feather on C2.") and gauges(tab) == "2 of 2*, needs 2"
  tab.click("Clear")
  tab.click("Show me")
  expect gauges(tab) == "2 of 2*, needs 2"
}

test "a finished monster's sums aren't clipped, and may be nothing" {
  set_time_limit(120s)
  tab = open_finished(2)
  expect gauges_for(tab, "Ice cube", "G2") == "0 of 2, 0 of 2, 1 of 1*"
  expect gauges_for(tab, "Ice cube", "C2 C3 D3") == "−6 of 2, −2 of 2, 0 of 1"
  expect gauges_for(tab, "Feather", "C2 C3 D3") == "6 of 2*, 2 of 2*, 0 of 1"
  expect gauges_for(tab, "Feather", "A1") == "0 of 2, 0 of 2, 0 of 1"
}

test "a tuft that answers to one stroke gets nothing from other touches" {
  set_time_limit(120s)
  tab = open_finished(3)
  expect gauges_for(tab, "Feather", "D2") == "0 of 2, 2 of 2*, 0 of 2"
  expect gauges_for(tab, "Stroke to hand", "D2") == "2 of 2*, 2 of 2*, 0 of 2"
  expect gauges_for(tab, "Stroke to shoulder", "D2") == "0 of 2, 2 of 2*, 2 of 2*"
}

test "a wish's sums wait for Tickle, and go when the touches change" {
  set_time_limit(120s)
  tab = open_mapped(4, 3)
  resting = "needs 4, needs 3, needs 2"
  tap_each(tab, "D2")
  expect gauges(tab) == resting
  tab.click("Tickle!")
  expect gauges(tab) == "−1 of 4, 2 of 3, −1 of 2"
  tap_each(tab, "D3")
  expect gauges(tab) == resting
  tab.click("Tickle!")
  expect gauges(tab) == "−2 of 4, 4 of 3*, −2 of 2"
  tab.click("Next wish")
  expect gauges(tab) == resting
  tab.click("Hint")
  expect outcome(tab).starts_with("Ready to tickle") and gauges(tab) == resting
}

test "a lit gauge differs by more than color, and a press on one changes nothing" {
  tab = open_mapped(0, 1)
  tap_each(tab, "A1")
  cherry = css(".gauges li:first-child .reading")
  unlit = tab.bounding_box(cherry)
  drag(tab, "A1 C2")
  expect gauges(tab) == "2 of 2*, needs 2" and tab.bounding_box(cherry).width > 1.2 * unlit.width
  saved = stored_save(tab)
  point = on_arm(tab, layout.gauge_top(0, 2) + Point { y: 10.0 })
  picture = tab.bounding_box(css(arm))
  helpers.touch_at(tab, [Point { x: picture.x, y: picture.y } + point])
  expect gauges(tab) == "2 of 2*, needs 2" and stored_save(tab) == saved
}

test "the sums go when another tab starts over" {
  tab = open_finished(0)
  tap_each(tab, "C2")
  expect gauges(tab) == "2 of 2*, 0 of 2"
  open_game().click("Start over")
  expect outcome(tab).starts_with("Cherry stands up") and gauges(tab) == "needs 2, needs 2"
}

test "on a phone, Gran's five are in view with the whole arm, and a screen reader finds them" {
  set_time_limit(120s)
  tab = open_finished(5)
  tab.resize(390, 800)
  expect gauges_for(tab, "Ice cube", "D2 D3 E3") == "1 of 2, 0 of 2, −6 of 3, 0 of 2, 0 of 1"
  expect tab.texts(css(".gauges .sr-only"))[2] == "Lime: −6 of 3"
  expect tab.count(css(":is([role], [aria-live]) .gauges, .gauges[role], .gauges [role]")) == 0
  expect tab.count(css(".gauges[aria-live], .gauges [aria-live]")) == 0

  picture = tab.bounding_box(css(arm))
  expect tab.bounding_box(css("html")).y == 0.0 and picture.y + picture.height <= 800.0
  for box in tab.bounding_boxes(css(".gauges li")) {
    expect box.x >= 0.0 and box.x + box.width <= 390.0

    // A page test can't read the size of type, but a gauge is 1.1 times as tall, plus its border.
    expect (box.height - 2.0) / 1.1 >= 11.0
  }
}

fn expect_room(tab: BrowserTab) {
  wait(200ms)
  picture = tab.bounding_box(css(arm))
  scale = layout.width / picture.width
  boxes = tab.bounding_boxes(css(".gauges li"))
  expect boxes.size == 5
  for tuft, box in boxes {
    expect boxes.count(other => other.overlaps(box)) == 1
    expect not box.overlaps(tab.bounding_box(css(".speech")))
    top = Point { x: box.x + box.width / 2.0 - picture.x, y: box.y - picture.y } * scale
    expect top.y + box.height * scale < center("A1").y - layout.patch_radius

    // The name's tag is in its tuft's color, and ends just above the gauge.
    colors = [-6.0, 0.0].map(y => color_at(tab, top + Point { x: 25.0, y }))
    expect colors[0] == tuft_colors[tuft] and colors[1] != tuft_colors[tuft]
  }
}

test "each of Gran's gauges is under its name, and covers no patch, speech or other gauge" {
  set_time_limit(180s)
  tab = open_finished(5)
  (width, height) = each((320, 640), (390, 800), (641, 800), (1001, 700), (1920, 1080))
  tab.resize(width, height)
  expect_room(tab)
  expect gauges_for(tab, "Stroke to shoulder", "C3 D3 D2").starts_with("1 of 2, 3 of 2*, 3 of 3*")
  expect_room(tab)

  // An objection with three strokes is the longest speech.
  noted = `{"last_monster":5,"visits":[[5,{"notebook":{"notes":["sB2 sC3 sH4"]}}]]}`
  store_save(tab, noted)
  tab.click("Show me")
  wait(1s)
  expect helpers.speech(tab).ends_with("a stroke to the shoulder on H4. But it stands up!")
  expect_room(tab)
}
