// The stars that a visit earns, and starting over.
import test_tabs { css }
import ./helpers {
  grant_pip, map_pip, open_game, outcome, paint, patches_in, speech, stars_of, tap_each, text_of,
  tickle,
}

with test_tabs

test "a clean visit earns three stars, and then the arm is free to play with" {
  tab = open_game()
  map_pip(tab)
  grant_pip(tab)
  expect text_of(tab, "h2") == "Pip is tickled pink!"
    and speech(tab).starts_with("Each tuft listens")
  expect tab.count(css(".earned")) == 3 and stars_of(tab, "Pip") == "3 stars"
  tap_each(tab, "F2")
  expect outcome(tab) == "Cherry stands up for a feather on C2."
  tab.click("Next monster")
  expect text_of(tab, "h2") == "Map Bramble's tufts" and outcome(tab) == "The skin is at rest."
  expect stars_of(tab, "Bramble") == "0 stars"
}

test "a missed wish costs its star, and starting over wipes the maps but not the stars" {
  tab = open_game()
  map_pip(tab)
  tickle(tab, "A1")
  grant_pip(tab)
  expect text_of(tab, ".earned p") == "Every wish granted | No wrong maps"
  tab.click("Start over")
  expect text_of(tab, "#threshold") == "Cherry rises at 2 or more."
  expect patches_in(tab, "#map .ticklish") == "" and stars_of(tab, "Pip") == "2 stars"
}

test "a wrong map costs its star" {
  tab = open_game()
  paint(tab, "C2")
  tab.click("Check Cherry's map")
  map_pip(tab)
  grant_pip(tab)
  expect text_of(tab, ".earned p") == "Every wish granted | No missed wishes"
}
