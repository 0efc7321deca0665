import json
import test_tabs { BrowserTab, css, role }
import ./helpers {
  arm, center, grant_pip, map_pip, on_arm, open_game, open_save, outcome, paint, patches_in,
  saved_text, speech, stars_of, tap_each, text_of, tickle,
}
import ./rules/album { Album }
import ./rules/monster { Monster, tuft_names }
import ./rules/nerve { Zone }
import ./rules/skin
import ./rules/visitors

with test_tabs

test "a clean visit earns three stars, and then the arm is free to play with" {
  tab = open_game()
  map_pip(tab)
  grant_pip(tab)
  expect text_of(tab, "h2") == "Pip is tickled pink!"
    and speech(tab).starts_with("Each tuft listens")
  expect tab.count(css(".earned")) == 3 and stars_of(tab, "Pip") == "3 stars"
  tap_each(tab, "F2")
  expect outcome(tab) == "Cherry stands up for a feather on C2."
  tab.click("Next monster")
  expect text_of(tab, "h2") == "Map Bramble's tufts" and outcome(tab) == "The skin is at rest."
  expect stars_of(tab, "Bramble") == "0 stars"
}

test "a missed wish costs its star, and starting over wipes the maps but not the stars" {
  tab = open_game()
  map_pip(tab)
  tickle(tab, "A1")
  grant_pip(tab)
  expect text_of(tab, ".earned p") == "Every wish granted | No wrong maps"
  tab.click("Start over")
  expect text_of(tab, "#threshold") == "Cherry rises at 2 or more."
  expect patches_in(tab, "#map .ticklish") == "" and stars_of(tab, "Pip") == "2 stars"
}

test "a wrong map costs its star" {
  tab = open_game()
  paint(tab, "C2")
  tab.click("Check Cherry's map")
  map_pip(tab)
  grant_pip(tab)
  expect text_of(tab, ".earned p") == "Every wish granted | No missed wishes"
}

test "the help opens and closes, and leaves the arm as it was" {
  tab = open_game()
  tap_each(tab, "C2")
  tab.click("How to play")
  expect tab.is_visible("How fur works") and tab.is_visible("Your notebook")
  expect tab.is_visible("A tuft's gauge")
  tab.click("Got it")
  expect not tab.is_visible("How fur works")
  expect outcome(tab) == "Cherry stands up for a feather on C2."
}

test "the sound stays off once it has been turned off" {
  tab = open_game()
  expect tab.attribute(role(:button, "Sound"), "aria-pressed") == "true"
  tab.click("Sound")
  tab.reload()
  expect tab.attribute(role(:button, "Sound"), "aria-pressed") == "false"
}

test "it fits a phone, where a finger can sweep the arm" {
  tab = open_game()
  tab.resize(360, 740)
  tab.click("Gran")
  (from, to) = (on_arm(tab, center("A2")), on_arm(tab, center("H2")))
  tab.finger_down(css(arm), from.x, from.y)
  tab.finger_move(css(arm), to.x, to.y)
  tab.finger_up()
  expect patches_in(tab, "#map .rose") == "B2" and patches_in(tab, "#map .touched") == "H2"
  expect not tab.overflows_horizontally(css("html"))
}

test "random clicking never breaks the page" {
  set_time_limit(120s)
  tab = open_game()
  tab.set_frame_rate(1)
  map_pip(tab)
  tab.run_random_steps(60)
  expect tab.is_visible("The Ticklish Monster")
}

// Plays a monster by looking at its secrets.
fn solve(tab: BrowserTab, monster: Monster) {
  for place, tuft in monster.tufts {
    if place > 0 { tab.click("Next tuft") }
    for (brush, zone) in [("Ticklish", Zone.ticklish), ("Calming", Zone.calming)] {
      patches = tuft.field.patches_in(zone)
      if patches.is_empty() { continue }
      tab.click(brush)
      paint(tab, patches.map(skin.name_of).join(" "))
    }

    tab.type("{tuft_names[place]} answers to", tuft.field.taste.name)
    tab.click("Check {tuft_names[place]}'s map")
  }

  for i, wish in monster.wishes {
    if i > 0 { tab.click("Next wish") }
    for touch in wish.example.touches {
      tab.click(touch.tool.label)
      tap_each(tab, skin.name_of(touch.patch))
    }

    tab.click("Tickle!")
  }
}

test "Gran and a visitor can be played to the end, and then a new visitor is waiting" {
  set_time_limit(180s)
  tab = open_game()
  tab.set_frame_rate(1)
  tab.click("Gran")
  solve(tab, visitors.monster_numbered(5))
  expect text_of(tab, ".atlas li:nth-child(3) .working") == "4 excitement − 1 calming = 3"
  expect text_of(tab, ".atlas li:nth-child(2) .rule") == "Rises at 2, only for ← strokes"
  tab.click("Next monster")
  solve(tab, visitors.monster_numbered(6))
  expect stars_of(tab, "Gran") == "3 stars" and stars_of(tab, "Visitor") == "3 stars"
  tab.click("Pip")
  tab.click("Visitor")
  expect text_of(tab, "h2") == "Map {visitors.monster_numbered(7).name}'s tufts"
}

test "a visitor who was started over is still there, with its paint, after a call on Pip" {
  tab = open_save(`{"last_monster":6,"visits":[[6,{"best_stars":2}]]}`)
  paint(tab, "C2")
  tab.click("Pip")
  tab.click("Visitor")
  expect text_of(tab, "h2") == "Map Plondle's tufts" and patches_in(tab, "#map .ticklish") == "C2"
}

test "Visitor leads to one who has only a note, from Pip or from a visitor who was damaged" {
  set_time_limit(120s)
  visits = `"visits":[[6,{"best_stars":7}],[7,{"notebook":{"notes":["fC2"]}}]]}`
  tab = open_save(each("\{", `{"last_monster":6,`) + visits)
  tab.click("Visitor")
  expect text_of(tab, "h2") == "Map Todble's tufts" and tab.count(css("#map .mark")) == 1
}

test "Next monster goes round to Pip after the very last, who keeps its stars" {
  set_time_limit(180s)
  tab = open_save(`{"last_monster":72057594037927936}`)
  tab.set_frame_rate(1)
  solve(tab, visitors.monster_numbered(72_057_594_037_927_936))
  expect text_of(tab, "h2") == "Boplet is tickled pink!"
  tab.click("Next monster")
  expect text_of(tab, "h2") == "Map Pip's tufts"
  expect json.decode<Album>(saved_text(tab)).best_stars(72_057_594_037_927_936) == 3
}

test "a visitor with only notes was left partway" {
  tab = open_save(`{"last_monster":6,"visits":[[6,{"best_stars":2}]]}`)
  tap_each(tab, "A1")
  tab.click("Pip")
  tab.click("Visitor")
  expect text_of(tab, "h2") == "Map Plondle's tufts" and tab.count(css("#map .mark")) == 1
}
