// Saves that can't be read, in part or at all, and the notice that says so.
import test_tabs { BrowserTab, css, role, wait }
import ./helpers {
  drag, grant_pip, map_pip, open_game, open_laptop, open_save, paint, patches_in, pip_save,
  saved_notes, saved_sketch, saved_text, set_aside, speech, stars_of, store_save, sweep_bramble,
  tally, tap_each, text_of,
}

with test_tabs

const some_lost = "Some of your saved game couldn't be read."
const all_lost = "Your saved game couldn't be read."

// Earns three stars with Pip, paints C2 for Nib, and turns the sound off.
fn open_played_game() -> BrowserTab {
  tab = open_game()
  map_pip(tab)
  grant_pip(tab)
  tab.click("Nib")
  paint(tab, "C2")
  tab.click("Sound")
  tab
}

// Changes a piece of the save, reloads, and gives the damaged text.
fn damage(tab: BrowserTab, piece: Str, replacement: Str) -> Text {
  expect saved_text(tab).contains(piece)
  damaged = saved_text(tab).replace(piece, replacement)
  store_save(tab, damaged)
  tab.reload()
  damaged
}

fn is_sound_on(tab: BrowserTab) -> Bool {
  tab.attribute(role(:button, "Sound"), "aria-pressed") == "true"
}

test "a bad number in Nib's part of the save starts only Nib afresh, and the page says so" {
  set_time_limit(120s)
  tab = open_played_game()
  damaged = damage(tab, `"best_stars":0`, `"best_stars":7`)
  expect stars_of(tab, "Pip") == "3 stars" and not is_sound_on(tab)
  expect text_of(tab, "h2") == "Map Nib's tufts" and patches_in(tab, "#map .ticklish") == ""
  expect tab.is_visible(some_lost)
  paint(tab, "A1")
  expect not tab.is_visible(some_lost)
  tab.reload()
  expect patches_in(tab, "#map .ticklish") == "A1" and stars_of(tab, "Pip") == "3 stars"
  expect not tab.is_visible(some_lost)
  expect set_aside(tab) == damaged
}

test "damage to the last monster met, or to the sound setting, loses only that" {
  set_time_limit(120s)
  tab = open_played_game()
  (piece, replacement, heading, has_sound) = each(
    (`"last_monster":2`, `"last_monster":-3`, "Pip is tickled pink!", false),
    (`"is_muted":true`, `"is_muted":"yes"`, "Map Nib's tufts", true),
  )
  _ = damage(tab, piece, replacement)
  expect text_of(tab, "h2") == heading and is_sound_on(tab) == has_sound
  expect tab.is_visible(some_lost)
  tab.click("Nib")
  expect patches_in(tab, "#map .ticklish") == "C2" and stars_of(tab, "Pip") == "3 stars"
}

test "damaged notes cost only that monster's notes and sweeps, and the page says so" {
  set_time_limit(120s)
  tab = open_game()
  tab.click("Nib")
  drag(tab, "A1 B1")
  tab.click("Bramble")
  sweep_bramble(tab)
  paint(tab, "C2")
  saved = saved_text(tab)
  store_save(tab, saved.replace(`"fE2"`, each(`"fE2 fA1 fB1 fC1"`, `"fE2 iE2"`)))
  tab.reload()
  expect tab.is_visible(some_lost)
  expect patches_in(tab, "#map .ticklish") == "C2" and tab.count(css("#map .mark, .sweeps li")) == 0
  tab.click("Nib")
  expect patches_in(tab, "#map .lay") == "A1 B1" and saved_notes(tab, 1) == []
  expect tally(tab) == "All 2 of your trials agree with this map."
  expect text_of(tab, ".sweeps li") == "Feather alone 2 marks"
}

test "text that can't be read at all starts a new game, and the page says so" {
  tab = open_save(`{"visits":[[0,`)
  expect text_of(tab, "h2") == "Map Pip's tufts" and tab.is_visible(all_lost)
  paint(tab, "A1")
  expect not tab.is_visible(all_lost)
  expect set_aside(tab) == `{"visits":[[0,`
}

test "a save that can't be read gives a new game, and one that can't be written doesn't stop play" {
  tab = open_game()
  store_save(tab, `{"last_monster":-3}`)
  tab.reload()
  tab.set_storage_full(true)
  map_pip(tab)
  expect text_of(tab, "h2") == "Wish 1 of 2"
}

test "a second damaged save gets a notice too, and is put aside next to the first" {
  tab = open_laptop()
  (first, second) = (`{"is_muted":0}`, `{"last_monster":-3}`)
  for (damaged, name) in [(first, "A1"), (second, "B1")] {
    store_save(tab, damaged)
    tab.reload()
    expect tab.is_visible(some_lost)
    paint(tab, name)
    expect not tab.is_visible(some_lost) and patches_in(tab, "#map .ticklish") == name
  }

  expect set_aside(tab) == first and set_aside(tab, ending: ".unread.2") == second
}

test "the notice stays through moves that aren't saved, until it's dismissed" {
  set_time_limit(120s)
  tab = open_save(`{"visits":[[0,{"best_stars":2}],[2,null]]}`)
  tab.set_frame_rate(1)
  tab.click("Ice cube")
  wait(1m)
  tab.set_storage_full(true)
  tap_each(tab, "C2")
  paint(tab, "A1 B1")
  expect tab.is_visible(some_lost) and stars_of(tab, "Pip") == "2 stars"
  tab.click(css(".toast button", text: "Dismiss"))
  paint(tab, "C1")
  expect not tab.is_visible(some_lost)
  tab.set_storage_full(false)
  paint(tab, "D1")
  tab.reload()
  expect patches_in(tab, "#map .ticklish") == "A1 B1 C1 D1" and stars_of(tab, "Pip") == "2 stars"
}

test "the notice hides no control, and nothing moves when it goes" {
  set_time_limit(120s)
  tab = open_save(`{"is_muted":0}`)
  (width, height) = each((1280, 800), (1001, 700), (660, 360), (390, 800), (320, 640))
  tab.resize(width, height)
  notice = tab.bounding_box(css(".toast"))
  controls = tab.bounding_boxes(css("header button, main"))
  expect not controls.any(control => control.overlaps(notice))
  tab.click("Dismiss")
  expect tab.bounding_boxes(css("header button, main")) == controls
}

test "a move is saved even if it leaves just what a new game has" {
  damaged = `{"is_muted":true,"last_monster":-3}`
  tab = open_save(damaged)
  tab.click("Sound")
  tab.reload()
  expect is_sound_on(tab) and not tab.is_visible(some_lost)
  expect set_aside(tab) == damaged
}

test "a good save, no save and one that calls a wrong map confirmed get no notice" {
  tab = open_game()
  expect tab.count(css(".toast")) == 0
  for save in [`{"last_monster":2}`, pip_save(saved_sketch("A1", true), saved_sketch("", false))] {
    store_save(tab, save)
    tab.reload()
    expect tab.count(css(".toast")) == 0
  }
}

test "damage that comes while the page is open is told of and costs no more, heard or not" {
  set_time_limit(120s)
  damaged = `{"visits":[[0,{"best_stars":2}],[2,{"best_stars":7}]]}`
  is_heard = each(true, false)
  tab = open_save(each(`{"visits":[[0,{"best_stars":1}]]}`, `{}`, "["))
  store_save(tab, damaged, is_heard: is_heard)
  if not is_heard { paint(tab, "A1") }
  expect tab.is_visible(some_lost) and stars_of(tab, "Pip") == "2 stars"
  paint(tab, "B1")
  expect tab.count(css(".toast")) == 0 and stars_of(tab, "Pip") == "2 stars"
  expect set_aside(tab) == damaged
}

test "a tab that missed damage to its own monster catches up, and drops the monster's answer" {
  tab = open_game()
  paint(tab, "C2")
  tab.click("Check Cherry's map")
  store_save(tab, `{"visits":[[0,null]]}`, is_heard: false)
  tab.click("Check Cherry's map")
  expect patches_in(tab, "#map .ticklish") == "" and speech(tab).starts_with("Why am I")
  expect tab.is_visible(some_lost)
}

test "an open tab keeps its game if the save turns into text that can't be read at all" {
  tab = open_save(`{"visits":[[0,{"best_stars":2}]]}`)
  store_save(tab, "[")
  expect tab.is_visible(all_lost)
  paint(tab, "A1")
  tab.reload()
  expect stars_of(tab, "Pip") == "2 stars" and not tab.is_visible(all_lost)
}

test "two tabs that open a damaged save keep each other's moves" {
  first = open_save(`{"visits":[[1,{"best_stars":2}],[2,{"best_stars":7}]]}`)
  second = open_game()
  expect first.is_visible(some_lost) and second.is_visible(some_lost)
  paint(first, "A1")
  paint(second, "B1")
  for tab in [first, second] {
    expect patches_in(tab, "#map .ticklish") == "A1 B1" and stars_of(tab, "Bramble") == "2 stars"
    expect not tab.is_visible(some_lost)
  }
}

test "damage to one visitor doesn't hide a later one who was left partway" {
  set_time_limit(120s)
  finished = `{"wishes_granted":3,"best_stars":3}`
  tab = open_save(`{"last_monster":8,"visits":[[6,` + finished + "],[7,{finished}]]}")
  has_met_mogkin = each(true, false)
  if has_met_mogkin { paint(tab, "C2") }
  tab.click("Pip")
  save = saved_text(tab)
  (before, after) = save.cut_text(`"best_stars":3`)
  _ = damage(tab, save, before + `"best_stars":7` + (after else panic("Plondle has no stars")))
  expect tab.is_visible(some_lost)
  tab.click("Visitor")
  expect (text_of(tab, "h2"), patches_in(tab, "#map .ticklish"))
    == if has_met_mogkin { ("Map Mogkin's tufts", "C2") } else { ("Map Plondle's tufts", "") }
}
