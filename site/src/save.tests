// What a save keeps, how far it's believed, and what gives way when the browser is full.
import test_tabs { css, role }
import ./helpers {
  drag, filler_notes, grant_pip, noted_save, open_game, open_save, paint, patches_in, pip_save,
  saved_notes, saved_sketch, stars_of, tally, tap_each, text_of,
}

with test_tabs

test "each monster keeps its own paint, even after a reload" {
  tab = open_game()
  paint(tab, "A1")
  tab.click("Gran")
  tab.click(role(:tab, "Plum"))
  paint(tab, "H4")
  tab.reload()
  tab.click(role(:tab, "Plum"))
  expect text_of(tab, "#threshold") == "Plum rises at 1 or more."
  expect patches_in(tab, "#map .ticklish") == "H4"
  drag(tab, "A1 B1")
  tab.click("Pip")
  expect patches_in(tab, "#map .ticklish") == "A1" and patches_in(tab, "#map .lay") == ""
}

test "a save with right maps goes on from the wish that it had reached" {
  save =
    pip_save(saved_sketch("C2 D2 D3", true), saved_sketch("D2 E2 E3 F2", true), wishes_granted: 1)
  expect text_of(open_save(save), "h2") == "Wish 2 of 2"
}

test "a wrong map isn't believed because a save calls it confirmed, and nor are the wishes after it" {
  tab = open_save(
    pip_save(saved_sketch("A1", true), saved_sketch("D2 E2 E3 F2", true), wishes_granted: 2)
  )
  expect tab.texts(role(:tab)) == ["Cherry", "Mango (mapped)"]
  expect patches_in(tab, "#map .ticklish") == "A1" and not tab.is_visible("This map is right.")
  tab.click(role(:tab, "Mango (mapped)"))
  expect tab.is_visible("This map is right.")
  tab.click("Next tuft")
  paint(tab, "C2 D2 D3")
  tab.click("Erase")
  paint(tab, "A1")
  tab.click("Check Cherry's map")
  expect text_of(tab, "h2") == "Wish 1 of 2"
  grant_pip(tab)
  expect stars_of(tab, "Pip") == "3 stars"
}

test "a save from before there were notes opens with none, and with no notice" {
  tab = open_save(pip_save(saved_sketch("C2", false), saved_sketch("", false)))
  expect patches_in(tab, "#map .ticklish") == "C2" and tab.count(css("#map .mark, .toast")) == 0
}

test "a right map has no trial against it, whatever a save says of the results" {
  save = pip_save(saved_sketch("C2 D2 D3", false), saved_sketch("", false))
  notebook = `"notebook":{"notes":["fC2","fA1","fC2 iD2"],"did_rise":[false,true,true]},`
  tab = open_save(save.replace(`"wishes_granted"`, notebook + `"wishes_granted"`))
  expect tally(tab) == "All 3 of your trials agree with this map."
}

test "notes stay in the tab while nothing at all can be saved, and are saved once it can" {
  tab = open_game()
  tab.set_storage_full(true)
  drag(tab, "A1 B1")
  paint(tab, "C2")
  expect patches_in(tab, "#map .lay") == "A1 B1"
  tab.set_storage_full(false)
  paint(tab, "D2")
  expect saved_notes(tab, 0) == ["fA1", "fB1"]
}

// This is how much Chromium lets a site store, in its keys and values together.
const storage_room = 5 * 1024 * 1024

test "notes that have taken the last of the room make way for paint, and a trial takes none" {
  set_time_limit(120s)
  tab = open_save(noted_save(filler_notes(100)))
  tab.store(:local, "x", "x".repeat(storage_room - noted_save(filler_notes(100)).size - 400))

  // Only some of these 26 trials fit.
  tap_each(tab, "A2 B2")
  drag(tab, "A1 B1 C1 D1 E1 F1 G1 H1 H3 G3 F3 E3 D3 C3 B3 A3 A4 B4 C4 D4 E4 F4 G4 H4")
  expect 100 < saved_notes(tab, 0).size < 126
  paint(tab, "C2 D2")
  tab.reload()
  expect patches_in(tab, "#map .ticklish") == "C2 D2" and saved_notes(tab, 0) == []
}
