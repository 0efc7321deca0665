// Where the Visitor button leads. Plondle is monster 6, Todble 7 and Mogkin 8.
import test_tabs { css }
import ./helpers { open_save, paint, patches_in, tap_each, text_of }

with test_tabs

test "a visitor who was started over is still there, with its paint, after a call on Pip" {
  tab = open_save(`{"last_monster":6,"visits":[[6,{"best_stars":2}]]}`)
  paint(tab, "C2")
  tab.click("Pip")
  tab.click("Visitor")
  expect text_of(tab, "h2") == "Map Plondle's tufts" and patches_in(tab, "#map .ticklish") == "C2"
}

test "a visitor with only notes was left partway" {
  tab = open_save(`{"last_monster":6,"visits":[[6,{"best_stars":2}]]}`)
  tap_each(tab, "A1")
  tab.click("Pip")
  tab.click("Visitor")
  expect text_of(tab, "h2") == "Map Plondle's tufts" and tab.count(css("#map .mark")) == 1
}

test "Visitor leads to one who has only a note, from Pip or from a visitor who was damaged" {
  set_time_limit(120s)
  visits = `"visits":[[6,{"best_stars":7}],[7,{"notebook":{"notes":["fC2"]}}]]}`
  tab = open_save(each("\{", `{"last_monster":6,`) + visits)
  tab.click("Visitor")
  expect text_of(tab, "h2") == "Map Todble's tufts" and tab.count(css("#map .mark")) == 1
}
