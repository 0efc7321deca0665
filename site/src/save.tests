// What the notebook remembers. Pip's Cherry is ticklish at C2, D2 and D3.
import json
import test_tabs { BrowserTab, css }
import ./helpers {
  drag, filler_notes, noted_save, open_game, open_save, outcome, paint, patches_in, saved_text,
  speech, store_save, stored_save, tally, tap_each, text_of,
}
import ./rules/visitors

with test_tabs

fn saved_notes(tab: BrowserTab, number: Int) -> List<Text> {
  saved = json.decode<Album>(stored_save(tab) else "\{}")
  saved.visit(number, visitors.monster_numbered(number)).notebook.notes.map(note => "{note}")
}

test "each step of a drag is noted, and what's left of a trial, and the answer to a wrong map" {
  tab = open_game()
  drag(tab, "A1 B1")
  tab.click("Ice cube")
  tap_each(tab, "H4 B1 H4")
  paint(tab, "C2 D2")
  tab.click("Check Cherry's map")
  tab.click("Clear")
  expect saved_notes(tab, 0) == ["fA1", "fB1", "fB1 iH4", "iH4", "fD3"]
}

test "a fourth touch that's refused isn't noted" {
  tab = open_game()
  tap_each(tab, "A1 B1 C1 D2")
  expect speech(tab).starts_with("Three at once")
  expect tally(tab) == "All 3 of your trials agree with this map."
  expect saved_notes(tab, 0) == ["fA1", "fA1 fB1", "fA1 fB1 fC1"]
}

test "touches that were there when another tab started over aren't noted until they change" {
  tab = open_game()
  helpers.map_pip(tab)
  tap_each(tab, "A1 B1 C1")
  store_save(tab, noted_save([]))
  tap_each(tab, "D2")
  expect saved_notes(tab, 0) == []
  drag(tab, "C1 D1")
  expect saved_notes(tab, 0) == ["fA1 fB1 fD1"]
}

test "marks survive a reload and a change of monster, on a bare arm" {
  tab = open_game()
  drag(tab, "B2 C2")
  tab.reload()
  tab.click("Nib")
  expect tab.count(css("#map .mark")) == 0
  tab.click("Pip")
  expect patches_in(tab, "#map .rose") == "C2" and patches_in(tab, "#map .lay") == "B2"
  expect outcome(tab) == "The skin is at rest."
}

test "a visitor with only notes was left partway" {
  tab = open_save(`{"last_monster":6,"visits":[[6,{"best_stars":2}]]}`)
  tap_each(tab, "A1")
  tab.click("Pip")
  tab.click("Visitor")
  expect text_of(tab, "h2") == "Map Plondle's tufts" and tab.count(css("#map .mark")) == 1
}

test "the oldest of 1,000 notes makes way for a new one, unless it has been tried again" {
  tab = open_save(noted_save(["fC2", "fD2"] + filler_notes(998)))
  is_tried_again = each(false, true)
  if is_tried_again { tap_each(tab, "C2 C2") }
  expect patches_in(tab, "#map .rose") == "C2 D2"
  tap_each(tab, "A2")
  expect patches_in(tab, "#map .rose") == if is_tried_again { "C2" } else { "D2" }
  expect tally(tab) == "1 of your 1,000 trials goes against this map."
}

test "two tabs keep each other's trials, and their own touches and objections" {
  first = open_game()
  paint(first, "C2 D2")
  first.click("Check Cherry's map")
  second = open_game()
  drag(second, "A1 B1")
  expect speech(first).starts_with("Ooh! Your map says Cherry lies flat for a feather on D3.")
  expect patches_in(first, "#map .touched") == "D3" and patches_in(first, "#map .lay") == "A1 B1"
  drag(first, "D3 D4")
  expect patches_in(second, "#map .touched") == "B1"
  expect saved_notes(second, 0) == ["fD3", "fA1", "fB1", "fD4"]
}

test "two tabs on Bramble each keep their own feather, and count each other's trials" {
  first = open_game()
  first.click("Bramble")
  helpers.sweep_bramble(first)
  first.click("Clear")
  second = open_game()
  tap_each(first, "A1")
  tap_each(second, "H4")
  for (tab, name) in [(first, "A1"), (second, "H4")] {
    expect outcome(tab) == "No tuft stands up for a feather on {name}."
    expect tally(tab) == "3 of your 8 trials go against this map."
  }
}

test "a tab that missed another's trials keeps them, and its Check isn't put off" {
  tab = open_game()
  paint(tab, "C2 D2")
  saved = saved_text(tab)
  store_save(tab, saved.replace(`"notebook":{}`, `"notebook":{"notes":["iH4"]}`), is_heard: false)
  tab.click("Check Cherry's map")
  expect speech(tab).starts_with("Ooh!") and saved_notes(tab, 0) == ["iH4", "fD3"]
}

test "a tab that missed the last map's check notes nothing" {
  tab = open_game()
  mapped = helpers.pip_save(
    helpers.saved_sketch("C2 D2 D3", true),
    helpers.saved_sketch("D2 E2 E3 F2", true),
  )
  store_save(tab, mapped, is_heard: false)
  tap_each(tab, "F2")
  expect outcome(tab) == "Ready to tickle with a feather on F2." and saved_notes(tab, 0) == []
}

test "a save from before there were notes opens with none, and with no notice" {
  tab = open_save(
    helpers.pip_save(helpers.saved_sketch("C2", false), helpers.saved_sketch("", false))
  )
  expect patches_in(tab, "#map .ticklish") == "C2" and tab.count(css("#map .mark, .toast")) == 0
}

test "a right map has no trial against it, whatever a save says of the results" {
  save = helpers.pip_save(helpers.saved_sketch("C2 D2 D3", false), helpers.saved_sketch("", false))
  notebook = `"notebook":{"notes":["fC2","fA1","fC2 iD2"],"did_rise":[false,true,true]},`
  tab = open_save(save.replace(`"wishes_granted"`, notebook + `"wishes_granted"`))
  expect tally(tab) == "All 3 of your trials agree with this map."
}

test "damaged notes cost only that monster's notes and sweeps, and the page says so" {
  set_time_limit(120s)
  tab = open_game()
  tab.click("Nib")
  drag(tab, "A1 B1")
  tab.click("Bramble")
  helpers.sweep_bramble(tab)
  paint(tab, "C2")
  saved = saved_text(tab)
  store_save(tab, saved.replace(`"fE2"`, each(`"fE2 fA1 fB1 fC1"`, `"fE2 iE2"`)))
  tab.reload()
  expect tab.is_visible("Some of your saved game couldn't be read.")
  expect patches_in(tab, "#map .ticklish") == "C2" and tab.count(css("#map .mark, .sweeps li")) == 0
  tab.click("Nib")
  expect patches_in(tab, "#map .lay") == "A1 B1" and saved_notes(tab, 1) == []
  expect tally(tab) == "All 2 of your trials agree with this map."
  expect text_of(tab, ".sweeps li") == "Feather alone 2 marks"
}

test "notes stay in the tab while nothing at all can be saved, and are saved once it can" {
  tab = open_game()
  tab.set_storage_full(true)
  drag(tab, "A1 B1")
  paint(tab, "C2")
  expect patches_in(tab, "#map .lay") == "A1 B1"
  tab.set_storage_full(false)
  paint(tab, "D2")
  expect saved_notes(tab, 0) == ["fA1", "fB1"]
}

// This is how much Chromium lets a site store, in its keys and values together.
const storage_room = 5 * 1024 * 1024

test "notes that have taken the last of the room make way for paint, and a trial takes none" {
  set_time_limit(120s)
  tab = open_save(noted_save(filler_notes(100)))
  tab.store(:local, "x", "x".repeat(storage_room - noted_save(filler_notes(100)).size - 400))

  // Only some of these 26 trials fit.
  tap_each(tab, "A2 B2")
  drag(tab, "A1 B1 C1 D1 E1 F1 G1 H1 H3 G3 F3 E3 D3 C3 B3 A3 A4 B4 C4 D4 E4 F4 G4 H4")
  expect 100 < saved_notes(tab, 0).size < 126
  paint(tab, "C2 D2")
  tab.reload()
  expect patches_in(tab, "#map .ticklish") == "C2 D2" and saved_notes(tab, 0) == []
}
