// The second half of a double press. app.tests plays whole visits by double clicks and taps.
import test_tabs { BrowserTab, css, wait }
import ./helpers {
  map, open_game, open_mapped, paint, patches_in, speech, stored_save, text_of, touch_at,
}
import ./scene/layout { Point }

with test_tabs

fn middle_of(tab: BrowserTab, target: Str) -> Point {
  box = tab.bounding_box(target)
  Point { x: box.x + box.width / 2.0, y: box.y + box.height / 2.0 }
}

test "a double press on Got it closes the help, and doesn't paint the map behind it" {
  set_time_limit(180s)
  (width, height, by_finger) = each((412, 915, true), (768, 1024, true), (390, 800, false))
  tab = open_game()
  tab.set_frame_rate(1)
  tab.resize(width, height)
  paint(tab, "C2 D2 D3")
  tab.click("Calming")
  saved = stored_save(tab)
  tab.click("How to play")
  tab.hover("Got it")
  if by_finger {
    spot = middle_of(tab, "Got it")
    size = tab.bounding_box("Got it")
    tab.finger_down("Got it", size.width / 2.0, size.height / 2.0)
    tab.finger_up()
    wait(120ms)
    touch_at(tab, [spot])
  } else {
    tab.double_click("Got it")
  }

  expect patches_in(tab, "#map .calming") == "" and stored_save(tab) == saved
  expect not tab.is_visible("How fur works") and tab.is_focused("How to play")
  wait(1s)
  tab.click("Check Cherry's map")
  expect speech(tab) == "Yes! That's exactly how Cherry feels."
}

test "a double click that brings up a map doesn't open its list, and a later click does" {
  set_time_limit(120s)
  (button, name) = each(("Next monster", "Plondle"), ("Start over", "Gran"))
  tab = open_mapped(5, 5, wishes_done: 4)
  tab.resize(1366, 768)
  tab.double_click(button)
  expect text_of(tab, "h2") == "Map {name}'s tufts" and patches_in(tab, "#map .ticklish") == ""
  expect tab.count(css("select:open")) == 0 and tab.is_focused(css(".notebook"))
  wait(1s)
  tab.click("Cherry answers to")
  expect tab.count(css("select:open")) == 1
}

// No test can press in the browser's own list, and the page can't see what does, so keys stand in.
test "a double press on a choice of stroke doesn't check the map, whose button the list covered" {
  set_time_limit(120s)
  tab = open_game()
  paint(tab, "C2 D2 D3")
  is_opened_by_pointer = each(true, false)
  if is_opened_by_pointer {
    tab.click("Cherry answers to")
  } else {
    tab.press_in("Cherry answers to", "space")
  }

  for key in ["down", "enter"] { tab.press(key) }
  expect tab.value("Cherry answers to") == "strokes_out"
  tab.click("Check Cherry's map")
  expect speech(tab).starts_with("Why am I") == is_opened_by_pointer
  wait(1s)
  tab.click("Check Cherry's map")
  expect speech(tab).starts_with("Ooh!")
}

test "a double click on the warning that nothing could be saved doesn't paint the map behind it" {
  set_time_limit(120s)
  tab = open_game()
  tab.set_frame_rate(1)
  tab.resize(390, 800)
  tab.set_storage_full(true)
  tab.click("Sound")
  tab.scroll_by(css("h1"), 0.0, middle_of(tab, css(map)).y - middle_of(tab, "Dismiss").y)
  expect tab.bounding_box(css(map)).overlaps(tab.bounding_box("Dismiss"))
  tab.double_click("Dismiss")
  expect not tab.is_visible("Dismiss") and patches_in(tab, "#map .ticklish") == ""
  wait(1s)
  tab.pointer_down()
  tab.pointer_up()
  expect tab.count(css("#map .ticklish")) == 1
}

test "a double click in a wide window's margin closes the help, and leaves the focus on its button" {
  tab = open_game()
  tab.resize(1600, 700)
  tab.click("How to play")
  tab.point_at(css("dialog"), -400.0, 100.0)
  tab.double_click(css("dialog"))
  expect not tab.is_visible("How fur works") and tab.is_focused("How to play")
}
