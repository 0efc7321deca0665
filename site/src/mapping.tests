// Pip's Cherry is ticklish at C2, D2 and D3, and Mango at D2, E2, E3 and F2.
import test_tabs { css, role, wait }
import ./helpers { center, color_at, drag, map, open_game, paint, patches_in, tap_each, text_of }

with test_tabs

test "a sweep is noted for every tuft, on the map and on the arm" {
  tab = open_game()
  drag(tab, "B2 C2 D2 E2 F2 G2")
  expect patches_in(tab, "#map .rose") == "C2 D2" and patches_in(tab, "#map .lay") == "B2 E2 F2 G2"
  expect patches_in(tab, "#map .touched") == "G2"
  expect text_of(tab, "#legend") == "▲ Cherry stood up, or • lay flat, for a feather there, alone."
  wait(200ms)
  expect color_at(tab, center("C2")) == "#ff5d7a" and color_at(tab, center("E2")) != "#ff5d7a"
  tab.click(role(:tab, "Mango"))
  expect patches_in(tab, "#map .rose") == "D2 E2 F2"
}

test "a second touch starts a sweep of its own" {
  tab = open_game()
  drag(tab, "B2 C2")
  tab.click("Ice cube")
  drag(tab, "D1 D2 D3")
  expect patches_in(tab, "#map .rose") == "D1" and patches_in(tab, "#map .lay") == "D2 D3"
  expect text_of(tab, "#legend")
    == "▲ Cherry stood up, or • lay flat, for an ice cube there, plus C2."
}

test "each tuft keeps its own paint, which shows on the arm" {
  tab = open_game()
  paint(tab, "A1 B1 C1")
  tab.click("Calming")
  paint(tab, "C1 D1")
  tab.click("Erase")
  paint(tab, "A1")
  tab.point_at(css(map), center("B1").x, center("B1").y)
  tab.type("Cherry answers to", "strokes_in")
  tab.click(role(:tab, "Mango"))
  expect patches_in(tab, "#map .ticklish") == "" and tab.value("Mango answers to") == "anything"
  tab.click(role(:tab, "Cherry"))
  expect patches_in(tab, "#map .ticklish") == "B1" and patches_in(tab, "#map .calming") == "C1 D1"
  expect tab.value("Cherry answers to") == "strokes_in"
  wait(200ms)
  expect ["A1", "B1", "C1"].map(name => color_at(tab, center(name)))
    == ["#fde8d4", "#ff5d7a", "#8b86b8"]
}

test "the keyboard can paint" {
  tab = open_game()
  tab.focus(css(map))
  for key in ["right", "space", "down", "enter", "down"] { tab.press(key) }
  expect patches_in(tab, "#map .ticklish") == "B1 B2"
}
