// Double clicks and double taps. test/double_presses.mjs tries each control under a second half.
import test_tabs { BrowserTab, css, open_blank_tab, wait }
import ./helpers {
  grant_pip, map, map_pip, open_game, open_mapped, open_save, outcome, paint, patches_in, pip_save,
  saved_sketch, saved_text, speech, stars_of, store_save, stored_save, tap_each, text_of, touch_at,
}
import ./scene/layout { Point }

with test_tabs

// One point, as measured from a target's top left corner and from the window's.
data Spot { in_target: Point, in_window: Point }

// The spot that's this far across a target, and as far down it.
fn spot_on(tab: BrowserTab, target: Str, fraction: F64) -> Spot {
  box = tab.bounding_box(target)
  in_target = Point { x: box.width, y: box.height } * fraction
  Spot { in_target, in_window: Point { x: box.x, y: box.y } + in_target }
}

fn point_into(tab: BrowserTab, button: Str, fraction: F64) {
  point = spot_on(tab, button, fraction).in_target
  tab.point_at(button, point.x, point.y)
}

// Gives the point of the window that was tapped, once the button had been scrolled into view.
fn tap_into(tab: BrowserTab, button: Str, fraction: F64) -> Point {
  point = spot_on(tab, button, fraction).in_target
  tab.finger_down(button, point.x, point.y)
  tapped = spot_on(tab, button, fraction).in_window
  tab.finger_up()
  tapped
}

fn tap_at(tab: BrowserTab, spot: Point) { touch_at(tab, [spot]) }

test "a double click on Tickle grants one wish, and leaves it in view" {
  tab = open_game()
  tap_each(tab, "A1")
  map_pip(tab)
  tap_each(tab, "F2")
  tab.double_click("Tickle!")
  expect text_of(tab, "h2") == "Wish 1 of 2" and tab.is_visible("Next wish")
}

test "a double click on Next tuft doesn't check the next map, and lose a star" {
  tab = open_save(pip_save(saved_sketch("C2 D2 D3", false), saved_sketch("D2", false)))
  tab.click("Check Cherry's map")
  point_into(tab, "Next tuft", 0.9)
  tab.double_click("Next tuft")
  expect tab.is_visible("Check Mango's map") and speech(tab).starts_with("Why am I")
}

test "a double click on Next monster doesn't paint the map that takes its place" {
  tab = open_game()
  map_pip(tab)
  grant_pip(tab)
  tab.double_click("Next monster")
  expect text_of(tab, "h2") == "Map Bramble's tufts" and patches_in(tab, "#map .ticklish") == ""

  // A later press in the same place is meant.
  wait(1s)
  tab.pointer_down()
  tab.pointer_up()
  expect tab.count(css("#map .ticklish")) == 1
}

test "a double tap on Tickle leaves the result in view, and a later tap moves on" {
  tab = open_game()
  tab.resize(390, 800)
  map_pip(tab)
  tap_each(tab, "F2")
  spot = tap_into(tab, "Tickle!", 0.5)
  wait(120ms)
  tap_at(tab, spot)
  expect text_of(tab, "h2") == "Wish 1 of 2"
  expect outcome(tab) == "Mango stands up for a feather on F2."
  wait(1s)
  tap_at(tab, spot)
  expect text_of(tab, "h2") == "Wish 2 of 2"
}

test "a double tap on Next tuft doesn't check the next map, and lose a star" {
  tab = open_save(pip_save(saved_sketch("C2 D2 D3", false), saved_sketch("D2", false)))
  tab.resize(390, 800)
  tab.click("Check Cherry's map")
  wait(1s)
  spot = tap_into(tab, "Next tuft", 0.9)
  wait(120ms)
  tap_at(tab, spot)
  expect tab.is_visible("Check Mango's map") and speech(tab).starts_with("Why am I")
  paint(tab, "E2 E3 F2")
  tab.click("Check Mango's map")
  grant_pip(tab)
  expect stars_of(tab, "Pip") == "3 stars"
}

test "a tap counts if it's later or further off, and so does a quick key" {
  set_time_limit(120s)
  tab = open_save(pip_save(saved_sketch("C2 D2 D3", true), saved_sketch("D2 E2 E3 F2", true)))
  tab.resize(390, 800)
  tap_each(tab, "F2")
  spot = tap_into(tab, "Tickle!", 0.5)
  match each("later", "further", "key") {
    "later" => for _ in 0..2 {
      wait(270ms)
      tap_at(tab, spot)
    }
    "further" => tap_at(tab, spot + Point { x: 22.0 })
    else => tab.press_in("Next wish", "enter")
  }

  expect text_of(tab, "h2") == "Wish 2 of 2"
}

test "a double press on Got it closes the help, and doesn't paint the map behind it" {
  set_time_limit(180s)
  (width, height, by_finger) = each((412, 915, true), (768, 1024, true), (390, 800, false))
  tab = open_game()
  tab.set_frame_rate(1)
  tab.resize(width, height)
  paint(tab, "C2 D2 D3")
  tab.click("Calming")
  saved = stored_save(tab)
  tab.click("How to play")
  tab.hover("Got it")
  if by_finger {
    spot = tap_into(tab, "Got it", 0.5)
    wait(120ms)
    tap_at(tab, spot)
  } else {
    tab.double_click("Got it")
  }

  expect patches_in(tab, "#map .calming") == "" and stored_save(tab) == saved
  expect not tab.is_visible("How fur works") and tab.is_focused("How to play")
  wait(1s)
  tab.click("Check Cherry's map")
  expect speech(tab) == "Yes! That's exactly how Cherry feels."
}

test "a double click that brings up a map doesn't open its list, and a later click does" {
  set_time_limit(120s)
  (button, name) = each(("Next monster", "Plondle"), ("Start over", "Gran"))
  tab = open_mapped(5, 5, wishes_done: 4)
  tab.resize(1366, 768)
  tab.double_click(button)
  expect text_of(tab, "h2") == "Map {name}'s tufts" and patches_in(tab, "#map .ticklish") == ""
  expect tab.count(css("select:open")) == 0 and tab.is_focused(css(".notebook"))
  wait(1s)
  tab.click("Cherry answers to")
  expect tab.count(css("select:open")) == 1
}

// No test can press in the browser's own list, and the page can't see what does, so keys stand in.
test "a double press on a choice of stroke doesn't check the map, whose button the list covered" {
  set_time_limit(120s)
  tab = open_game()
  paint(tab, "C2 D2 D3")
  is_opened_by_pointer = each(true, false)
  if is_opened_by_pointer {
    tab.click("Cherry answers to")
  } else {
    tab.press_in("Cherry answers to", "space")
  }

  for key in ["down", "enter"] { tab.press(key) }
  expect tab.value("Cherry answers to") == "strokes_out"
  tab.click("Check Cherry's map")
  expect speech(tab).starts_with("Why am I") == is_opened_by_pointer
  wait(1s)
  tab.click("Check Cherry's map")
  expect speech(tab).starts_with("Ooh!")
}

test "a double click on the warning that nothing could be saved doesn't paint the map behind it" {
  set_time_limit(120s)
  tab = open_game()
  tab.set_frame_rate(1)
  tab.resize(390, 800)
  tab.set_storage_full(true)
  tab.click("Sound")
  gap = spot_on(tab, css(map), 0.5).in_window - spot_on(tab, "Dismiss", 0.5).in_window
  tab.scroll_by(css("h1"), 0.0, gap.y)
  expect tab.bounding_box(css(map)).overlaps(tab.bounding_box("Dismiss"))
  tab.double_click("Dismiss")
  expect not tab.is_visible("Dismiss") and patches_in(tab, "#map .ticklish") == ""
  wait(1s)
  tab.pointer_down()
  tab.pointer_up()
  expect tab.count(css("#map .ticklish")) == 1
}

test "a double click in a wide window's margin closes the help, and leaves the focus on its button" {
  tab = open_game()
  tab.resize(1600, 700)
  tab.click("How to play")
  tab.point_at(css("dialog"), -400.0, 100.0)
  tab.double_click(css("dialog"))
  expect not tab.is_visible("How fur works") and tab.is_focused("How to play")
}

// What's painted and what's touched before each button, on the way through Pip and back.
const tour: List<(Text, Text, Text)> = [
  ("C2", "", "Check Cherry's map"),
  ("D2 D3", "", "Check Cherry's map"),
  ("", "", "Next tuft"),
  ("E2 E3 F2", "", "Check Mango's map"),
  ("", "A1", "Tickle!"),
  ("", "F2", "Tickle!"),
  ("", "", "Next wish"),
  ("", "D2", "Tickle!"),
  ("", "", "Next monster"),
  ("", "", "Pip"),
  ("", "", "Start over"),
]

fn progress(tab: BrowserTab) -> List<Text> {
  [text_of(tab, "h2, #threshold, .speech, #outcome"), saved_text(tab)]
}

fn open_tour(browser: Str, width: Int, height: Int) -> BrowserTab {
  tab = open_blank_tab(browser: browser)
  save = pip_save(saved_sketch("", false), saved_sketch("D2", false))
  store_save(tab, save)
  tab.set_frame_rate(1)
  tab.resize(width, height)
  tab.visit("/")
  tab
}

test "a double click on any button that moves the game on does just what one click does" {
  set_time_limit(240s)
  (width, height, fraction) = each((1280, 800, 0.9), (390, 700, 0.5), (660, 360, 0.3))
  (once, twice) = (open_tour("once", width, height), open_tour("twice", width, height))
  for (painted, touched, button) in tour {
    for tab in [once, twice] {
      if not painted.is_empty() { paint(tab, painted) }
      tap_each(tab, touched)
      point_into(tab, button, fraction)
    }

    once.click(button)
    twice.double_click(button)
    wait(1s)
    expect progress(twice) == progress(once)
  }
}

// A second tap that drifts may come down on a neighbor, such as Hint or the choice of strokes.
test "a double tap on any button that moves the game on does just what one tap does" {
  set_time_limit(240s)
  (width, height, fraction, drift, gap) = each(
    (390, 800, 0.9, Point {}, 120ms),
    (390, 700, 0.1, Point { x: -17.0, y: 8.0 }, 450ms),
    (660, 360, 0.1, Point { y: -19.0 }, 250ms),
  )
  (once, twice) = (open_tour("once", width, height), open_tour("twice", width, height))
  for (painted, touched, button) in tour {
    for tab in [once, twice] {
      if not painted.is_empty() { paint(tab, painted) }
      tap_each(tab, touched)

      // The mouse is put aside, or it would point at any patch that scrolled under it.
      tab.point_at(css("h1"), 1.0, 1.0)
    }

    // A portrait stays where it is, and doesn't move the game on.
    if button == "Pip" {
      for tab in [once, twice] { tab.tap(button) }
      continue
    }

    _ = tap_into(once, button, fraction)
    spot = tap_into(twice, button, fraction)
    wait(gap)
    tap_at(twice, spot + drift)
    wait(1s)
    expect progress(twice) == progress(once) and twice.screen() == once.screen()
    expect twice.count(css("select:focus")) == 0
  }
}
