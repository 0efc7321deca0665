// Steps that the page tests share.
import json
import test_tabs { BrowserTab, TestColor, css, open_blank_tab, role }
import ./rules/album { Album }
import ./rules/right_moves { confirm_maps, grant_wishes }
import ./rules/skin
import ./rules/visitors
import ./scene/layout { Point }

pub const arm = "canvas#arm"

pub fn open_game() -> BrowserTab {
  tab = open_blank_tab()
  tab.add_touch_screen()
  tab.set_frame_rate(10)
  tab.visit("/")
  tab
}

// A new game at 1366 by 768, with no touch screen.
pub fn open_laptop() -> BrowserTab {
  tab = open_blank_tab()
  tab.set_frame_rate(10)
  tab.resize(1366, 768)
  tab.visit("/")
  tab
}

// This is spelled apart from save.stet's, so that the tests would notice a change to that.
const storage_key = "ticklish-monster"

pub fn stored_save(tab: BrowserTab) -> Text? { tab.stored(:local, storage_key) }

pub fn saved_text(tab: BrowserTab) -> Text { stored_save(tab) else "" }

// Saves as another tab would. A tab that's asleep doesn't hear of that.
pub fn store_save(tab: BrowserTab, save: Str, is_heard: Bool = true) {
  tab.store(:local, storage_key, save, is_heard: is_heard)
}

// The text of a damaged save, once a move has taken its place.
pub fn set_aside(tab: BrowserTab, ending: Str = ".unread") -> Text? {
  tab.stored(:local, storage_key + ending)
}

pub fn open_save(save: Str) -> BrowserTab {
  tab = open_game()
  store_save(tab, save)
  tab.reload()
  tab
}

// Only this monster has been met. Its first maps are confirmed, and its first wishes are granted.
pub fn mapped_album(number: Size, maps_done: Int, wishes_done: Int = 0) -> Album {
  guest = visitors.monster_numbered(number)
  var saved = Album()
  saved.last_monster = number
  saved.play(number, guest, progress => {
    confirm_maps(edit progress, guest, maps_done)
    grant_wishes(edit progress, guest, wishes_done)
  })

  saved
}

pub fn open_mapped(number: Size, maps_done: Int, wishes_done: Int = 0) -> BrowserTab {
  tab = open_save(json.encode(mapped_album(number, maps_done, wishes_done: wishes_done)))

  // With this, the picture stays still unless something changes.
  tab.set_reduced_motion(true)
  tab
}

pub fn center(name: Str) -> Point { layout.center_of(skin.patches_named(name)[0]) }

// Turns a point of the picture into pixels on the screen.
pub fn on_arm(tab: BrowserTab, point: Point) -> Point {
  point * (tab.bounding_box(css(arm)).width / layout.width)
}

// Moves the mouse to a point of the picture.
pub fn point_on_arm(tab: BrowserTab, point: Point) {
  pixel = on_arm(tab, point)
  tab.point_at(css(arm), pixel.x, pixel.y)
}

// Presses on the first patch, moves over the others, and lets go.
pub fn drag(tab: BrowserTab, path: Str) {
  for i, name in path.words().list() {
    point_on_arm(tab, center(name))
    if i == 0 { tab.pointer_down() }
  }

  tab.pointer_up()
}

// Puts a finger on the first of these points of the window, whatever has come to be there, moves it
// over the others, and lifts it.
pub fn touch_at(tab: BrowserTab, path: [Point]) {
  for i, spot in path {
    page = tab.bounding_box(css("html"))
    (x, y) = (spot.x - page.x, spot.y - page.y)
    if i == 0 { tab.finger_down(css("html"), x, y) } else { tab.finger_move(css("html"), x, y) }
  }

  tab.finger_up()
}

pub fn tap_each(tab: BrowserTab, names: Str) {
  for name in names.words() { drag(tab, name) }
}

pub fn text_of(tab: BrowserTab, selector: Str) -> Text { tab.texts(css(selector)).join(" | ") }

pub fn outcome(tab: BrowserTab) -> Text { text_of(tab, "#outcome") }

pub fn color_at(tab: BrowserTab, point: Point) -> Text {
  pixel = on_arm(tab, point)
  TestColor { r, g, b, .. } = tab.color_at(css(arm), pixel.x, pixel.y)
  "#{r.hex(2)}{g.hex(2)}{b.hex(2)}"
}

pub const map = "svg#map"

// Drags the brush over these patches of the notebook's map.
pub fn paint(tab: BrowserTab, path: Str) {
  for i, name in path.words().list() {
    tab.point_at(css(map), center(name).x, center(name).y)
    if i == 0 { tab.pointer_down() }
  }

  tab.pointer_up()
}

// The names of the patches that match a selector, such as "#map .ticklish".
pub fn patches_in(tab: BrowserTab, selector: Str) -> Text {
  tab.texts(css("{selector} .name")).join(" ")
}

pub fn tally(tab: BrowserTab) -> Text { text_of(tab, "#tally") }

pub fn speech(tab: BrowserTab) -> Text { text_of(tab, ".speech") }

// Pip's Cherry is ticklish at C2, D2 and D3, and Mango at D2, E2, E3 and F2.
pub fn map_pip(tab: BrowserTab) {
  paint(tab, "C2 D2 D3")
  tab.click("Check Cherry's map")
  tab.click("Next tuft")
  paint(tab, "D2 E3 E2 F2")
  tab.click("Check Mango's map")
}

pub fn tickle(tab: BrowserTab, names: Str) {
  tap_each(tab, names)
  tab.click("Tickle!")
}

// A sketch as it's written in a save, with these patches painted ticklish.
pub fn saved_sketch(ticklish: Str, is_confirmed: Bool) -> Text {
  zones = skin.patches.map(patch => {
    if skin.patches_named(ticklish).has(patch) { `"ticklish"` } else { `"plain"` }
  })

  `{"map":{"zones":[`
    + zones.join(",")
    + `],"taste":"anything"},"is_confirmed":`
    + "{is_confirmed}}"
}

// A whole save, in which only Pip has been met.
pub fn pip_save(cherry: Str, mango: Str, wishes_granted: Int = 0) -> Text {
  `{"visits":[[0,{"sketches":[[0,`
    + cherry
    + "],[1,{mango}]],"
    + `"wishes_granted":`
    + "{wishes_granted}}]]}"
}

// Different trials as they're written in a save. Each has three touches, so none marks a sweep of
// one or two, and all are plain skin to Pip.
pub fn filler_notes(count: Int) -> List<Text> {
  plain = skin.patches_named("A1 B1 C1 D1 E1 F1 G1 H1 A4 B4 C4 D4 E4 F4 G4 H4").map(skin.name_of)
  var notes = List<Text>()
  for i, first in plain {
    for second in plain[i + 1..] {
      for third in plain {
        if third != first and third != second { notes.push("f{first} f{second} i{third}") }
      }
    }
  }

  notes[..count]
}

// A whole save, in which Pip has only these notes.
pub fn noted_save(notes: [Text]) -> Text {
  json.fill(`{"visits":[[0,{"notebook":{"notes":?}}]]}`, notes)
}

// Makes six trials in two sweeps, and leaves feathers on C2 and F2.
pub fn sweep_bramble(tab: BrowserTab) {
  drag(tab, "E2 D2 C2")
  drag(tab, "D2 E2 F2")
}

pub fn grant_pip(tab: BrowserTab) {
  tickle(tab, "F2")
  tab.click("Next wish")
  tickle(tab, "C2 F2")
}

pub fn stars_of(tab: BrowserTab, name: Str) -> Text? {
  tab.attribute(role(:button, name), "aria-description")
}

pub fn saved_notes(tab: BrowserTab, number: Int) -> List<Text> {
  saved = json.decode<Album>(stored_save(tab) else "\{}")
  saved.visit(number, visitors.monster_numbered(number)).notebook.notes.map(note => "{note}")
}
