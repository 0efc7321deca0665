expect monster_numbered(0).name == "Pip" and monster_numbered(5).name == "Gran"

test "a number always gives the same visitor, and the next gives another" {
  expect monster_numbered(6) == monster_numbered(6)
  expect monster_numbered(6).name != monster_numbered(7).name
  expect monster_numbered(6).tufts != monster_numbered(7).tufts
}

// A Monster can't be made with a tuft that isn't fair, so these check that too.
fn expect_playable(guest: Monster) {
  patterns = guest.wishes.map(wish => wish.pattern(guest.tufts))
  expect Set.of(patterns).size == 3
  expect patterns.all(pattern => pattern.has(true))
}

test "each of the first 300 visitors has three different wishes, and none is for flat fur" {
  set_time_limit(120s)
  for number in 6..306 { expect_playable(monster_numbered(number)) }
}

test "any number gives a visitor that can be played" (number: Int) {
  set_time_limit(120s)
  expect_playable(visitor(number))
}
