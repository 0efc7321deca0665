import test_tabs { css, open_tab, role }

test "the page opens on the monster" with test_tabs {
  tab = open_tab("/")
  expect tab.texts(css("h1")) == ["The Ticklish Monster"]
  expect tab.is_visible(role(:img, "The monster's arm"))
}
