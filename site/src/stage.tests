// Pip's Cherry is ticklish at C2, D2 and D3, and Mango at D2, E2, E3 and F2.
import test_tabs { BrowserTab, css, wait }
import ./helpers {
  arm, center, color_at, drag, map, on_arm, open_game, open_laptop, outcome, patches_in,
  point_on_arm, speech, stored_save, tally, tap_each, text_of, touch_at,
}

with test_tabs

// Looks for each tuft's color where it reaches only when it's standing.
fn drawn_standing(tab: BrowserTab) -> (Bool, Bool) {
  wait(1s)
  (
    color_at(tab, Point { x: 505.0, y: 176.0 }) == "#ff5d7a",
    color_at(tab, Point { x: 665.0, y: 176.0 }) == "#ffb238",
  )
}

test "tufts stand up and lie down as a feather is moved, whatever came before" {
  set_time_limit(120s)
  tab = open_game()
  expect outcome(tab) == "The skin is at rest." and drawn_standing(tab) == (false, false)
  drag(tab, "A2 B2 C2")
  expect outcome(tab) == "Cherry stands up for a feather on C2."
  expect drawn_standing(tab) == (true, false)
  drag(tab, "C2 D2")
  expect outcome(tab) == "Cherry and Mango stand up for a feather on D2."
  expect drawn_standing(tab) == (true, true)
  drag(tab, "D2 E2")
  expect drawn_standing(tab) == (false, true)
  drag(tab, "E2 E1")
  expect outcome(tab) == "No tuft stands up for a feather on E1."
  expect drawn_standing(tab) == (false, false)
}

test "with reduced motion, the tufts still show the result" {
  tab = open_game()
  tab.set_reduced_motion(true)
  tap_each(tab, "F2")
  expect drawn_standing(tab) == (false, true)
}

test "each tool puts down its own touch, and there's no room for a fourth" {
  set_time_limit(120s)
  tab = open_game()
  for (tool, name) in [("Ice cube", "E2"), ("Stroke to hand", "D2"), ("Stroke to shoulder", "H4")] {
    tab.click(tool)
    tap_each(tab, name)
  }

  tap_each(tab, "F2")
  expect text_of(tab, ".count") == "3 of 3" and speech(tab).starts_with("Three at once")
  expect outcome(tab)
    == "Cherry stands up for an ice cube on E2, a stroke to the hand on D2 and a stroke to the shoulder on H4."
  wait(200ms)
  expect color_at(tab, center("E2")) == "#d6f4ff"
  tap_each(tab, "E2")
  expect text_of(tab, ".count") == "2 of 3" and speech(tab).starts_with("Why am I")
  tab.click("Clear")
  expect outcome(tab) == "The skin is at rest."
}

test "a stroke's arrow points the way that it goes" {
  tab = open_game()
  tab.click("Stroke to hand")
  tap_each(tab, "A4")
  tab.click("Stroke to shoulder")
  tap_each(tab, "C4")
  wait(200ms)
  barbs = [Point { x: -20.0, y: 21.0 }, Point { x: 20.0, y: 21.0 }]
  expect barbs.map(barb => color_at(tab, center("A4") + barb) == "#ffd166") == [false, true]
  expect barbs.map(barb => color_at(tab, center("C4") + barb) == "#ffd166") == [true, false]
}

test "the keyboard can place, drag and remove a touch" {
  tab = open_game()
  tab.focus(css(arm))
  for key in ["up", "down", "right", "space", "shift+right"] { tab.press(key) }
  expect outcome(tab) == "Cherry stands up for a feather on C2."
  for key in ["left", "enter", "shift+right", "space"] { tab.press(key) }
  expect outcome(tab) == "Cherry stands up for a feather on C2."
}

test "a second finger is ignored, and an interrupted tap takes nothing off" {
  tab = open_game()
  tap_each(tab, "C2")
  (first, second) = (on_arm(tab, center("C2")), on_arm(tab, center("F2")))
  tab.finger_down(css(arm), first.x, first.y)
  tab.finger_down(css(arm), second.x, second.y, finger: 2)
  tab.finger_move(css(arm), second.x + 60.0, second.y, finger: 2)
  tab.finger_up(finger: 2)
  tab.cancel_touch()
  expect outcome(tab) == "Cherry stands up for a feather on C2."
  tap_each(tab, "C2")
  expect outcome(tab) == "The skin is at rest."
}

test "a drag tries no patch that it goes round, and ends when it's let go off the picture" {
  tab = open_laptop()
  sky = Point { y: -300.0 }
  for i, spot in [center("C2"), center("C2") + sky, center("F2") + sky, center("F2")] {
    point_on_arm(tab, spot)
    if i == 0 { tab.pointer_down() }
  }

  tab.point_at(css("h1"), 20.0, 10.0)
  tab.pointer_up()
  point_on_arm(tab, center("C2"))
  expect outcome(tab) == "Mango stands up for a feather on F2."
  expect tally(tab) == "1 of your 2 trials goes against this map."
}

test "the right button and Ctrl do nothing on the arm or the map, and a held Space acts once" {
  tab = open_laptop()
  point_on_arm(tab, center("C2"))
  tab.right_click(css(arm))
  tab.point_at(css(map), center("C2").x, center("C2").y)
  tab.right_click(css(map))
  tab.hover(css("h1"))
  for surface in [arm, map] { tab.press_in(css(surface), "ctrl+space") }
  expect outcome(tab) == "The skin is at rest." and patches_in(tab, "#map .ticklish") == ""
  expect stored_save(tab) is none

  tab.focus(css(arm))
  tab.key_down("space")
  for _ in 0..3 { tab.key_repeat("space") }
  tab.key_up("space")
  expect outcome(tab) == "No tuft stands up for a feather on A1."
}

// The picture is cropped at 640 wide, and whole at 641.
test "a finger finds the patches at the skin's edges, and none beyond them, cropped or not" {
  tab = open_game()
  tab.resize(each(640, 641), 900)
  picture = tab.bounding_box(css(arm))
  for (name, x) in [("A1", -35.0), ("H2", 35.0), ("A3", -60.0)] {
    touch_at(tab, [Point { x: picture.x, y: picture.y } + on_arm(tab, center(name) + Point { x })])
  }

  expect outcome(tab) == "No tuft stands up for a feather on A1 and a feather on H2."
}

// Swipes by this much at a time until the target is all in view. Each swipe has to move the page.
fn swipe_to(tab: BrowserTab, target: Str, height: F64, from: Point, distance: F64) {
  loop {
    box = tab.bounding_box(target)
    if box.y >= 0.0 and box.y + box.height <= height { return }
    touch_at(tab, [from, from + Point { y: distance }])
    expect tab.bounding_box(target).y != box.y
  }
}

test "on a phone held sideways, swipes go down to Check and back, and change nothing" {
  set_time_limit(180s)
  tab = open_game()
  tab.set_frame_rate(1)
  (width, height) = each((640, 360), (568, 320), (844, 390))
  tab.resize(width, height)
  swipe_to(tab, "Check Cherry's map", F64(height), Point { x: 40.0, y: 260.0 }, -200.0)
  swipe_to(tab, css("h1"), F64(height), Point { x: 40.0, y: 60.0 }, 200.0)
  expect outcome(tab) == "The skin is at rest." and stored_save(tab) is none
}

test "on a phone held sideways, a finger on a patch drags a feather and not the page" {
  set_time_limit(120s)
  tab = open_game()
  tab.resize(640, 360)
  tab.scroll_by(css("h1"), 0.0, 250.0)
  picture = tab.bounding_box(css(arm))
  corner = Point { x: picture.x, y: picture.y }
  touch_at(tab, ["C2", "D2", "E2"].map(name => corner + on_arm(tab, center(name))))
  expect tab.bounding_box(css(arm)) == picture
  expect outcome(tab) == "Mango stands up for a feather on E2."
  expect tally(tab) == "2 of your 3 trials go against this map."
}

test "a click beside the skin gives the arm the keys, and doesn't move the page" {
  tab = open_game()
  tab.resize(640, 360)
  picture = tab.bounding_box(css(arm))
  tab.point_at(css("html"), 400.0, picture.y + 50.0)
  tab.pointer_down()
  tab.pointer_up()
  expect tab.is_focused(css(arm)) and tab.bounding_box(css(arm)) == picture
}
