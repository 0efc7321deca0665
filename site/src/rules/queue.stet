// Who comes next: where Next monster and the Visitor button lead.
import ./album { Album }
import ./family { family }

// The monsters go round to Pip after the largest number that a save can hold.
pub fn number_after(number: Size) -> Size {
  claim never panics
  claim result == if number == 72_057_594_037_927_936 { 0 } else { number + 1 }

  Size.of(number + 1) else 0
}

// Where the Visitor button leads while this monster is in. That's the highest-numbered visitor who
// was left partway, or else the visitor who's in, or else the first who has no stars yet.
pub fn waiting_visitor(album: Album, current: Size) -> Size {
  claim result >= family.size

  // Whatever became of the others, one who was left partway is passed over only for a later one.
  claim every number: Size {
    if number >= family.size and album.is_under_way(number) {
      album.is_under_way(result) and result >= number
    }
  }

  claim album.is_under_way(result)
    or if current >= family.size {
      result == current
    } else {
      album.best_stars(result) == 0
        and every number in family.size..result { album.best_stars(number) > 0 }
    }

  // A damaged save may have a number that's no monster's.
  partway = album.numbers_met().filter(
    number => Size.of(number) is not none and number >= family.size and album.is_under_way(number)
  )
  if partway.max() is some(highest) { return highest }
  if current >= family.size { return current }
  var newest = family.size
  while album.best_stars(newest) > 0 { newest += 1 }
  newest
}
