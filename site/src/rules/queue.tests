import ./album { begin, finish }
import ./visitors

test "the visitor who waits is the latest to be left partway, or else a new one" {
  var album = Album()
  expect waiting_visitor(album, 0) == 6
  for number in 6..=7 { finish(edit album, number) }
  album.play(6, visitors.monster_numbered(6), visit => visit.start_over())
  expect waiting_visitor(album, 0) == 8
  begin(edit album, 6)
  expect waiting_visitor(album, 0) == 6
  begin(edit album, 8)
  expect waiting_visitor(album, 0) == 8
  finish(edit album, 8)
  expect waiting_visitor(album, 0) == 6
  finish(edit album, 6)
  expect waiting_visitor(album, 0) == 9
}

test "a visitor who's in stays, unless another was left partway, and a bad number is no visitor" {
  var album = Album()
  for number in [2, -1, 72_057_594_037_927_937] { begin(edit album, number) }
  expect waiting_visitor(album, 2) == 6 and waiting_visitor(album, 9) == 9
  begin(edit album, 7)
  expect waiting_visitor(album, 9) == 7
  begin(edit album, 72_057_594_037_927_936)
  expect waiting_visitor(album, 7) == 72_057_594_037_927_936
}
