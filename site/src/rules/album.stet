// All that's saved in the browser.
import json { Json }
import ./family { family }
import ./monster { Monster }
import ./visit { Stars, Visit }
import ./visitors { wishes_each }

// A save may have been damaged or edited, so a visit only gets out of here by being rechecked.
pub type Album {
  // The key of a visit is its monster's number.
  visits: Map<Int, Visit> = Map(),
  pub last_monster: Size = 0,
  pub is_muted: Bool = false,
}

pub Album is Json

// The monsters go round to Pip after the largest number that a save can hold.
pub fn number_after(number: Size) -> Size {
  claim never panics
  claim result == if number == 72_057_594_037_927_936 { 0 } else { number + 1 }

  Size.of(number + 1) else 0
}

pub fn Album.new() -> Album { Album {} }

pub fn Album.holding(take visits: Map<Int, Visit>) -> Album { Album { visits } }

fn Album.saved(self, number: Int) -> Visit { @visits.get(number) else Visit() }

// The monster is the one that has this number.
pub fn Album.visit(self, number: Int, monster: Monster) -> Visit {
  claim result.fits(monster)
  claim if @saved(number).fits(monster) { result == @saved(number) }
  claim result.best_stars == @best_stars(number)

  var visit = @saved(number)
  visit.recheck(monster)
  visit
}

// Makes a move in one monster's visit, and returns what the move does.
pub fn Album.play<R: Owned>(
  edit self,
  number: Int,
  monster: Monster,
  move: fn(edit Visit) -> R,
) -> R {
  claim every other: Int { other == number or @saved(other) == (old self).saved(other) }
  claim @best_stars(number) >= (old self).best_stars(number)

  var visit = @visit(number, monster)
  outcome = move(edit visit)
  @visits[number] = visit
  outcome
}

// All but the notes and sweeps, for when there's no room to save those.
pub fn Album.without_notes(self) -> Album {
  claim every number: Int { result.saved(number) == @saved(number).without_notes() }
  claim result.last_monster == @last_monster and result.is_muted == @is_muted

  var lighter = copy self
  for _, edit visit in lighter.visits { visit = visit.without_notes() }
  lighter
}

pub fn Album.best_stars(self, number: Int) -> Stars { @saved(number).best_stars }

// Whether the player has paint or notes for this visitor, and has yet to grant all of its wishes.
fn Album.is_under_way(self, visitor: Int) -> Bool {
  @saved(visitor).is_begun() and @saved(visitor).wishes_granted < wishes_each
}

// Where the Visitor button leads while this monster is in. That's the highest-numbered visitor who
// was left partway, or else the visitor who's in, or else the first who has no stars yet.
pub fn Album.waiting_visitor(self, current: Size) -> Size {
  claim result >= family.size

  // Whatever became of the others, one who was left partway is passed over only for a later one.
  claim every number: Size {
    if number >= family.size and @is_under_way(number) {
      @is_under_way(result) and result >= number
    }
  }

  claim @is_under_way(result)
    or if current >= family.size {
      result == current
    } else {
      @best_stars(result) == 0 and every number in family.size..result { @best_stars(number) > 0 }
    }

  // A damaged save may have a number that's no monster's.
  partway = @visits.keys().filter(
    number => Size.of(number) is not none and number >= family.size and @is_under_way(number)
  )
  if partway.max() is some(highest) { return highest }
  if current >= family.size { return current }
  var newest = family.size
  while @best_stars(newest) > 0 { newest += 1 }
  newest
}
