// The page as a whole, and visits that are played from start to finish.
import json
import test_tabs { BrowserTab, css }
import ./helpers {
  arm, center, drag, map_pip, on_arm, open_game, open_laptop, open_save, paint, patches_in,
  saved_text, speech, stars_of, tap_each, text_of, tickle,
}
import ./rules/album { Album }
import ./rules/monster { Monster, tuft_names }
import ./rules/nerve { Zone }
import ./rules/skin
import ./rules/visitors

with test_tabs

test "the example in README.md earns Pip's three stars" {
  set_time_limit(120s)
  tab = open_laptop()
  drag(tab, "A2 B2 C2 D2 E2 F2 G2 H2 H3 G3 F3 E3 D3 C3 B3 A3")
  expect patches_in(tab, "#map .rose") == "C2 D2 D3"
  paint(tab, "C2 D2 D3")
  tab.click("Check Cherry's map")
  expect speech(tab) == "Yes! That's exactly how Cherry feels."
  tab.click("Next tuft")
  paint(tab, "D2 E2 F2 E3")
  tab.click("Check Mango's map")
  expect speech(tab).ends_with("Can you raise Mango, and no other tuft?")
  tickle(tab, "F2")
  tab.click("Next wish")
  expect speech(tab) == "Can you raise all my tufts at once?"
  tickle(tab, "D2")
  expect text_of(tab, "h2") == "Pip is tickled pink!" and stars_of(tab, "Pip") == "3 stars"
}

test "it fits a phone, where a finger can sweep the arm" {
  tab = open_game()
  tab.resize(360, 740)
  tab.click("Gran")
  (from, to) = (on_arm(tab, center("A2")), on_arm(tab, center("H2")))
  tab.finger_down(css(arm), from.x, from.y)
  tab.finger_move(css(arm), to.x, to.y)
  tab.finger_up()
  expect patches_in(tab, "#map .rose") == "B2" and patches_in(tab, "#map .touched") == "H2"
  expect not tab.overflows_horizontally(css("html"))
}

test "random clicking never breaks the page" {
  set_time_limit(120s)
  tab = open_game()
  tab.set_frame_rate(1)
  map_pip(tab)
  tab.run_random_steps(60)
  expect tab.is_visible("The Ticklish Monster")
}

// Plays a monster by looking at its secrets.
fn solve(tab: BrowserTab, monster: Monster) {
  for place, tuft in monster.tufts {
    if place > 0 { tab.click("Next tuft") }
    for (brush, zone) in [("Ticklish", Zone.ticklish), ("Calming", Zone.calming)] {
      patches = tuft.field.patches_in(zone)
      if patches.is_empty() { continue }
      tab.click(brush)
      paint(tab, patches.map(skin.name_of).join(" "))
    }

    tab.type("{tuft_names[place]} answers to", tuft.field.taste.name)
    tab.click("Check {tuft_names[place]}'s map")
  }

  for i, wish in monster.wishes {
    if i > 0 { tab.click("Next wish") }
    for touch in wish.example.touches {
      tab.click(touch.tool.label)
      tap_each(tab, skin.name_of(touch.patch))
    }

    tab.click("Tickle!")
  }
}

test "Gran and a visitor can be played to the end, and then a new visitor is waiting" {
  set_time_limit(180s)
  tab = open_game()
  tab.set_frame_rate(1)
  tab.click("Gran")
  solve(tab, visitors.monster_numbered(5))
  expect text_of(tab, ".atlas li:nth-child(3) .working") == "4 excitement − 1 calming = 3"
  expect text_of(tab, ".atlas li:nth-child(2) .rule") == "Rises at 2, only for ← strokes"
  tab.click("Next monster")
  solve(tab, visitors.monster_numbered(6))
  expect stars_of(tab, "Gran") == "3 stars" and stars_of(tab, "Visitor") == "3 stars"
  tab.click("Pip")
  tab.click("Visitor")
  expect text_of(tab, "h2") == "Map {visitors.monster_numbered(7).name}'s tufts"
}

test "Next monster goes round to Pip after the very last, who keeps its stars" {
  set_time_limit(180s)
  tab = open_save(`{"last_monster":72057594037927936}`)
  tab.set_frame_rate(1)
  solve(tab, visitors.monster_numbered(72_057_594_037_927_936))
  expect text_of(tab, "h2") == "Boplet is tickled pink!"
  tab.click("Next monster")
  expect text_of(tab, "h2") == "Map Pip's tufts"
  expect json.decode<Album>(saved_text(tab)).best_stars(72_057_594_037_927_936) == 3
}
