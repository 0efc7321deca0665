// Where the Visitor button leads. Plondle is monster 6, Todble 7 and Mogkin 8.
import json
import test_tabs { css }
import ./helpers {
  mapped_album, open_laptop, open_save, paint, patches_in, stars_of, store_save, tap_each, text_of,
}
import ./rules/skin
import ./rules/visitors

with test_tabs

test "a visitor who was started over is still there, with its paint, after a call on Pip" {
  tab = open_save(`{"last_monster":6,"visits":[[6,{"best_stars":2}]]}`)
  paint(tab, "C2")
  tab.click("Pip")
  tab.click("Visitor")
  expect text_of(tab, "h2") == "Map Plondle's tufts" and patches_in(tab, "#map .ticklish") == "C2"
}

test "a visitor with only notes was left partway" {
  tab = open_save(`{"last_monster":6,"visits":[[6,{"best_stars":2}]]}`)
  tap_each(tab, "A1")
  tab.click("Pip")
  tab.click("Visitor")
  expect text_of(tab, "h2") == "Map Plondle's tufts" and tab.count(css("#map .mark")) == 1
}

test "Visitor leads to one who has only a note, from Pip or from a visitor who was damaged" {
  set_time_limit(120s)
  visits = `"visits":[[6,{"best_stars":7}],[7,{"notebook":{"notes":["fC2"]}}]]}`
  tab = open_save(each("\{", `{"last_monster":6,`) + visits)
  tab.click("Visitor")
  expect text_of(tab, "h2") == "Map Todble's tufts" and tab.count(css("#map .mark")) == 1
}

test "Visitor shows the one who's in, and leads away only to one who was left partway" {
  set_time_limit(120s)
  tab = open_laptop()
  var saved = mapped_album(6, visitors.monster_numbered(6).tufts.size, wishes_done: 3)
  c2 = skin.patches_named("C2")[0]
  saved.play(8, visitors.monster_numbered(8), visit => visit.paint(0, c2, :ticklish))
  store_save(tab, json.encode(saved))
  tab.reload()
  expect text_of(tab, "h2") == "Plondle is tickled pink!" and stars_of(tab, "Visitor") == "3 stars"
  expect text_of(tab, `nav [aria-current="true"] .caption`) == "Visitor"
  tab.click("Next monster")
  expect text_of(tab, "h2") == "Map Todble's tufts"
  tab.click("Visitor")
  expect text_of(tab, "h2") == "Map Mogkin's tufts" and patches_in(tab, "#map .ticklish") == "C2"
  expect stars_of(tab, "Visitor") == "0 stars"
  tap_each(tab, "A1")
  tab.click("Visitor")
  expect patches_in(tab, "#map .touched") == "A1"
}
