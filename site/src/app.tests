import json
import test_tabs { BrowserTab, css, open_tab, role, wait }
import ./helpers {
  arm, center, drag, grant_pip, map_pip, on_arm, open_game, open_save, outcome, paint, patches_in,
  pip_save, saved_sketch, saved_text, set_aside, speech, stars_of, store_save, tap_each, text_of,
  tickle,
}
import ./rules/album { Album }
import ./rules/monster { Monster, tuft_names }
import ./rules/nerve { Zone }
import ./rules/skin
import ./rules/visitors

with test_tabs

test "a clean visit earns three stars, and then the arm is free to play with" {
  tab = open_game()
  map_pip(tab)
  grant_pip(tab)
  expect text_of(tab, "h2") == "Pip is tickled pink!"
    and speech(tab).starts_with("Each tuft listens")
  expect tab.count(css(".earned")) == 3 and stars_of(tab, "Pip") == "3 stars"
  tap_each(tab, "F2")
  expect outcome(tab) == "Cherry stands up for a feather on C2."
  tab.click("Next monster")
  expect text_of(tab, "h2") == "Map Bramble's tufts" and outcome(tab) == "The skin is at rest."
  expect stars_of(tab, "Bramble") == "0 stars"
}

test "a missed wish costs its star, and starting over wipes the maps but not the stars" {
  tab = open_game()
  map_pip(tab)
  tickle(tab, "A1")
  grant_pip(tab)
  expect text_of(tab, ".earned p") == "Every wish granted | No wrong maps"
  tab.click("Start over")
  expect text_of(tab, "#threshold") == "Cherry rises at 2 or more."
  expect patches_in(tab, "#map .ticklish") == "" and stars_of(tab, "Pip") == "2 stars"
}

test "a wrong map costs its star" {
  tab = open_game()
  paint(tab, "C2")
  tab.click("Check Cherry's map")
  map_pip(tab)
  grant_pip(tab)
  expect text_of(tab, ".earned p") == "Every wish granted | No missed wishes"
}

test "each monster keeps its own paint, even after a reload" {
  tab = open_game()
  paint(tab, "A1")
  tab.click("Gran")
  tab.click(role(:tab, "Plum"))
  paint(tab, "H4")
  tab.reload()
  tab.click(role(:tab, "Plum"))
  expect text_of(tab, "#threshold") == "Plum rises at 1 or more."
  expect patches_in(tab, "#map .ticklish") == "H4"
  drag(tab, "A1 B1")
  tab.click("Pip")
  expect patches_in(tab, "#map .ticklish") == "A1" and patches_in(tab, "#map .lay") == ""
}

test "two tabs that play at once share their progress, and grant each wish once" {
  set_time_limit(120s)
  first = open_game()
  map_pip(first)
  second = open_tab("/")
  tap_each(first, "F2")
  tap_each(second, "E2")
  first.click("Tickle!")
  expect text_of(second, "h2") == "Wish 2 of 2"
  second.click("Tickle!")
  expect speech(second) == "Not quite! Cherry stayed flat."
  second.click("Nib")
  expect text_of(first, "h2") == "Wish 2 of 2"
}

test "a result stays in view while another tab plays with another monster" {
  first = open_game()
  map_pip(first)
  tickle(first, "D2")
  second = open_tab("/")
  second.click("Nib")
  expect speech(first) == "Not quite! Cherry stood up." and text_of(first, ".verdict") == "✗ | ✓"
}

type Answer = wrong_map | right_map | miss | hint | grant

fn get_answer(tab: BrowserTab, answer: Answer) {
  if answer is :wrong_map | :right_map {
    paint(tab, if answer == :right_map { "C2 D2 D3" } else { "C2" })
    tab.click("Check Cherry's map")
  } else {
    map_pip(tab)
    tickle(tab, if answer == :grant { "F2" } else { "D2" })
    if answer == :hint { tab.click("Hint") }
  }
}

test "another tab's saves take away an answer only when they change that monster's visit" {
  set_time_limit(180s)
  first = open_game()
  get_answer(first, each(Answer.wrong_map, :right_map, :miss, :hint, :grant))
  answered = first.screen()
  second = open_game()
  for _ in 0..2 { second.click("Sound") }
  second.click("Nib")
  paint(second, "A1")
  second.click("Check Cherry's map")
  expect first.screen() == answered

  repainted = pip_save(saved_sketch("A1", false), saved_sketch("A1", false))
  store_save(first, repainted)
  expect speech(first).starts_with("Why am I")
}

test "a save that can't be read gives a new game, and one that can't be written doesn't stop play" {
  tab = open_game()
  store_save(tab, `{"last_monster":-3}`)
  tab.reload()
  tab.set_storage_full(true)
  map_pip(tab)
  expect text_of(tab, "h2") == "Wish 1 of 2"
}

const some_lost = "Some of your saved game couldn't be read."
const all_lost = "Your saved game couldn't be read."

// Earns three stars with Pip, paints C2 for Nib, and turns the sound off.
fn open_played_game() -> BrowserTab {
  tab = open_game()
  map_pip(tab)
  grant_pip(tab)
  tab.click("Nib")
  paint(tab, "C2")
  tab.click("Sound")
  tab
}

// Changes a piece of the save, reloads, and gives the damaged text.
fn damage(tab: BrowserTab, piece: Str, replacement: Str) -> Text {
  expect saved_text(tab).contains(piece)
  damaged = saved_text(tab).replace(piece, replacement)
  store_save(tab, damaged)
  tab.reload()
  damaged
}

fn is_sound_on(tab: BrowserTab) -> Bool {
  tab.attribute(role(:button, "Sound"), "aria-pressed") == "true"
}

test "a bad number in Nib's part of the save starts only Nib afresh, and the page says so" {
  set_time_limit(120s)
  tab = open_played_game()
  damaged = damage(tab, `"best_stars":0`, `"best_stars":7`)
  expect stars_of(tab, "Pip") == "3 stars" and not is_sound_on(tab)
  expect text_of(tab, "h2") == "Map Nib's tufts" and patches_in(tab, "#map .ticklish") == ""
  expect tab.is_visible(some_lost)
  paint(tab, "A1")
  expect not tab.is_visible(some_lost)
  tab.reload()
  expect patches_in(tab, "#map .ticklish") == "A1" and stars_of(tab, "Pip") == "3 stars"
  expect not tab.is_visible(some_lost)
  expect set_aside(tab) == damaged
}

test "damage to the last monster met, or to the sound setting, loses only that" {
  set_time_limit(120s)
  tab = open_played_game()
  (piece, replacement, heading, has_sound) = each(
    (`"last_monster":2`, `"last_monster":-3`, "Pip is tickled pink!", false),
    (`"is_muted":true`, `"is_muted":"yes"`, "Map Nib's tufts", true),
  )
  _ = damage(tab, piece, replacement)
  expect text_of(tab, "h2") == heading and is_sound_on(tab) == has_sound
  expect tab.is_visible(some_lost)
  tab.click("Nib")
  expect patches_in(tab, "#map .ticklish") == "C2" and stars_of(tab, "Pip") == "3 stars"
}

test "text that can't be read at all starts a new game, and the page says so" {
  tab = open_save(`{"visits":[[0,`)
  expect text_of(tab, "h2") == "Map Pip's tufts" and tab.is_visible(all_lost)
  paint(tab, "A1")
  expect not tab.is_visible(all_lost)
  expect set_aside(tab) == `{"visits":[[0,`
}

test "the notice stays through moves that aren't saved, until it's dismissed" {
  set_time_limit(120s)
  tab = open_save(`{"visits":[[0,{"best_stars":2}],[2,null]]}`)
  tab.set_frame_rate(1)
  tab.click("Ice cube")
  wait(1m)
  tab.set_storage_full(true)
  tap_each(tab, "C2")
  paint(tab, "A1 B1")
  expect tab.is_visible(some_lost) and stars_of(tab, "Pip") == "2 stars"
  tab.click(css(".toast button", text: "Dismiss"))
  paint(tab, "C1")
  expect not tab.is_visible(some_lost)
  tab.set_storage_full(false)
  paint(tab, "D1")
  tab.reload()
  expect patches_in(tab, "#map .ticklish") == "A1 B1 C1 D1" and stars_of(tab, "Pip") == "2 stars"
}

test "the notice hides no control, and nothing moves when it goes" {
  set_time_limit(120s)
  tab = open_save(`{"is_muted":0}`)
  (width, height) = each((1280, 800), (1001, 700), (660, 360), (390, 800), (320, 640))
  tab.resize(width, height)
  notice = tab.bounding_box(css(".toast"))
  controls = tab.bounding_boxes(css("header button, main"))
  expect not controls.any(control => control.overlaps(notice))
  tab.click("Dismiss")
  expect tab.bounding_boxes(css("header button, main")) == controls
}

test "a move is saved even if it leaves just what a new game has" {
  damaged = `{"is_muted":true,"last_monster":-3}`
  tab = open_save(damaged)
  tab.click("Sound")
  tab.reload()
  expect is_sound_on(tab) and not tab.is_visible(some_lost)
  expect set_aside(tab) == damaged
}

test "a good save, no save and one that calls a wrong map confirmed get no notice" {
  tab = open_game()
  expect tab.count(css(".toast")) == 0
  for save in [`{"last_monster":2}`, pip_save(saved_sketch("A1", true), saved_sketch("", false))] {
    store_save(tab, save)
    tab.reload()
    expect tab.count(css(".toast")) == 0
  }
}

test "damage that comes while the page is open is told of and costs no more, heard or not" {
  set_time_limit(120s)
  damaged = `{"visits":[[0,{"best_stars":2}],[2,{"best_stars":7}]]}`
  is_heard = each(true, false)
  tab = open_save(each(`{"visits":[[0,{"best_stars":1}]]}`, `{}`, "["))
  store_save(tab, damaged, is_heard: is_heard)
  if not is_heard { paint(tab, "A1") }
  expect tab.is_visible(some_lost) and stars_of(tab, "Pip") == "2 stars"
  paint(tab, "B1")
  expect tab.count(css(".toast")) == 0 and stars_of(tab, "Pip") == "2 stars"
  expect set_aside(tab) == damaged
}

test "a tab that missed damage to its own monster catches up, and drops the monster's answer" {
  tab = open_game()
  get_answer(tab, :wrong_map)
  store_save(tab, `{"visits":[[0,null]]}`, is_heard: false)
  tab.click("Check Cherry's map")
  expect patches_in(tab, "#map .ticklish") == "" and speech(tab).starts_with("Why am I")
  expect tab.is_visible(some_lost)
}

test "an open tab keeps its game if the save turns into text that can't be read at all" {
  tab = open_save(`{"visits":[[0,{"best_stars":2}]]}`)
  store_save(tab, "[")
  expect tab.is_visible(all_lost)
  paint(tab, "A1")
  tab.reload()
  expect stars_of(tab, "Pip") == "2 stars" and not tab.is_visible(all_lost)
}

test "two tabs that open a damaged save keep each other's moves" {
  first = open_save(`{"visits":[[1,{"best_stars":2}],[2,{"best_stars":7}]]}`)
  second = open_game()
  expect first.is_visible(some_lost) and second.is_visible(some_lost)
  paint(first, "A1")
  paint(second, "B1")
  for tab in [first, second] {
    expect patches_in(tab, "#map .ticklish") == "A1 B1" and stars_of(tab, "Bramble") == "2 stars"
    expect not tab.is_visible(some_lost)
  }
}

test "a save with right maps goes on from the wish that it had reached" {
  save =
    pip_save(saved_sketch("C2 D2 D3", true), saved_sketch("D2 E2 E3 F2", true), wishes_granted: 1)
  expect text_of(open_save(save), "h2") == "Wish 2 of 2"
}

test "a wrong map isn't believed because a save calls it confirmed, and nor are the wishes after it" {
  tab = open_save(
    pip_save(saved_sketch("A1", true), saved_sketch("D2 E2 E3 F2", true), wishes_granted: 2)
  )
  expect tab.texts(role(:tab)) == ["Cherry", "Mango (mapped)"]
  expect patches_in(tab, "#map .ticklish") == "A1" and not tab.is_visible("This map is right.")
  tab.click(role(:tab, "Mango (mapped)"))
  expect tab.is_visible("This map is right.")
  tab.click("Next tuft")
  paint(tab, "C2 D2 D3")
  tab.click("Erase")
  paint(tab, "A1")
  tab.click("Check Cherry's map")
  expect text_of(tab, "h2") == "Wish 1 of 2"
  grant_pip(tab)
  expect stars_of(tab, "Pip") == "3 stars"
}

test "a tab that missed a save catches up, and doesn't try its touches on a wish that it never showed" {
  (cherry, mango) = (saved_sketch("C2 D2 D3", true), saved_sketch("D2 E2 E3 F2", true))
  tab = open_save(pip_save(cherry, mango))
  store_save(tab, pip_save(cherry, mango, wishes_granted: 1), is_heard: false)
  tickle(tab, "F2")
  expect speech(tab) == "Can you raise all my tufts at once?"
  expect outcome(tab) == "Ready to tickle with a feather on F2."
  tickle(tab, "C2")
  expect stars_of(tab, "Pip") == "3 stars"
}

test "a tab that missed a save doesn't check a map that it never showed" {
  mango = saved_sketch("D2 E2 E3 F2", true)
  tab = open_save(pip_save(saved_sketch("C2 D2 D3", false), mango))
  store_save(tab, pip_save(saved_sketch("C2", false), mango), is_heard: false)
  tab.click("Check Cherry's map")
  expect patches_in(tab, "#map .ticklish") == "C2" and speech(tab).starts_with("Why am I")
  paint(tab, "D2 D3")
  tab.click("Check Cherry's map")
  grant_pip(tab)
  expect stars_of(tab, "Pip") == "3 stars"
}

test "a tab that missed a save doesn't start over on paint that it never showed" {
  finished =
    pip_save(saved_sketch("C2 D2 D3", true), saved_sketch("D2 E2 E3 F2", true), wishes_granted: 2)
  repainted = pip_save(saved_sketch("C2 D2", false), saved_sketch("F2", false))
  tab = open_save(finished)
  store_save(tab, repainted, is_heard: false)
  tab.click("Start over")
  expect patches_in(tab, "#map .ticklish") == "C2 D2"
}

test "the help opens and closes, and leaves the arm as it was" {
  tab = open_game()
  tap_each(tab, "C2")
  tab.click("How to play")
  expect tab.is_visible("How fur works") and tab.is_visible("Your notebook")
  expect tab.is_visible("A tuft's gauge")
  tab.click("Got it")
  expect not tab.is_visible("How fur works")
  expect outcome(tab) == "Cherry stands up for a feather on C2."
}

test "the sound stays off once it has been turned off" {
  tab = open_game()
  expect tab.attribute(role(:button, "Sound"), "aria-pressed") == "true"
  tab.click("Sound")
  tab.reload()
  expect tab.attribute(role(:button, "Sound"), "aria-pressed") == "false"
}

test "it fits a phone, where a finger can sweep the arm" {
  tab = open_game()
  tab.resize(360, 740)
  tab.click("Gran")
  (from, to) = (on_arm(tab, center("A2")), on_arm(tab, center("H2")))
  tab.finger_down(css(arm), from.x, from.y)
  tab.finger_move(css(arm), to.x, to.y)
  tab.finger_up()
  expect patches_in(tab, "#map .rose") == "B2" and patches_in(tab, "#map .touched") == "H2"
  expect not tab.overflows_horizontally(css("html"))
}

test "random clicking never breaks the page" {
  set_time_limit(120s)
  tab = open_game()
  tab.set_frame_rate(1)
  map_pip(tab)
  tab.run_random_steps(60)
  expect tab.is_visible("The Ticklish Monster")
}

// Plays a monster by looking at its secrets.
fn solve(tab: BrowserTab, monster: Monster) {
  for place, tuft in monster.tufts {
    if place > 0 { tab.click("Next tuft") }
    for (brush, zone) in [("Ticklish", Zone.ticklish), ("Calming", Zone.calming)] {
      patches = tuft.field.patches_in(zone)
      if patches.is_empty() { continue }
      tab.click(brush)
      paint(tab, patches.map(skin.name_of).join(" "))
    }

    tab.type("{tuft_names[place]} answers to", tuft.field.taste.name)
    tab.click("Check {tuft_names[place]}'s map")
  }

  for i, wish in monster.wishes {
    if i > 0 { tab.click("Next wish") }
    for touch in wish.example.touches {
      tab.click(touch.tool.label)
      tap_each(tab, skin.name_of(touch.patch))
    }

    tab.click("Tickle!")
  }
}

test "Gran and a visitor can be played to the end, and then a new visitor is waiting" {
  set_time_limit(180s)
  tab = open_game()
  tab.set_frame_rate(1)
  tab.click("Gran")
  solve(tab, visitors.monster_numbered(5))
  expect text_of(tab, ".atlas li:nth-child(3) .working") == "4 excitement − 1 calming = 3"
  expect text_of(tab, ".atlas li:nth-child(2) .rule") == "Rises at 2, only for ← strokes"
  tab.click("Next monster")
  solve(tab, visitors.monster_numbered(6))
  expect stars_of(tab, "Gran") == "3 stars" and stars_of(tab, "Visitor") == "3 stars"
  tab.click("Pip")
  tab.click("Visitor")
  expect text_of(tab, "h2") == "Map {visitors.monster_numbered(7).name}'s tufts"
}

test "a visitor who was started over is still there, with its paint, after a call on Pip" {
  tab = open_save(`{"last_monster":6,"visits":[[6,{"best_stars":2}]]}`)
  paint(tab, "C2")
  tab.click("Pip")
  tab.click("Visitor")
  expect text_of(tab, "h2") == "Map Plondle's tufts" and patches_in(tab, "#map .ticklish") == "C2"
}

test "damage to one visitor doesn't hide a later one who was left partway" {
  set_time_limit(120s)
  finished = `{"wishes_granted":3,"best_stars":3}`
  tab = open_save(`{"last_monster":8,"visits":[[6,` + finished + "],[7,{finished}]]}")
  has_met_mogkin = each(true, false)
  if has_met_mogkin { paint(tab, "C2") }
  tab.click("Pip")
  save = saved_text(tab)
  (before, after) = save.cut_text(`"best_stars":3`)
  _ = damage(tab, save, before + `"best_stars":7` + (after else panic("Plondle has no stars")))
  expect tab.is_visible(some_lost)
  tab.click("Visitor")
  expect (text_of(tab, "h2"), patches_in(tab, "#map .ticklish"))
    == if has_met_mogkin { ("Map Mogkin's tufts", "C2") } else { ("Map Plondle's tufts", "") }
}

test "Visitor leads to one who has only a note, from Pip or from a visitor who was damaged" {
  set_time_limit(120s)
  visits = `"visits":[[6,{"best_stars":7}],[7,{"notebook":{"notes":["fC2"]}}]]}`
  tab = open_save(each("\{", `{"last_monster":6,`) + visits)
  tab.click("Visitor")
  expect text_of(tab, "h2") == "Map Todble's tufts" and tab.count(css("#map .mark")) == 1
}

test "Next monster goes round to Pip after the very last, who keeps its stars" {
  set_time_limit(180s)
  tab = open_save(`{"last_monster":72057594037927936}`)
  tab.set_frame_rate(1)
  solve(tab, visitors.monster_numbered(72_057_594_037_927_936))
  expect text_of(tab, "h2") == "Boplet is tickled pink!"
  tab.click("Next monster")
  expect text_of(tab, "h2") == "Map Pip's tufts"
  expect json.decode<Album>(saved_text(tab)).best_stars(72_057_594_037_927_936) == 3
}
