// All that's saved in the browser.
import json { Json }
import ./monster { Monster }
import ./visit { Stars, Visit }
import ./visitors { wishes_each }

// A save may have been damaged or edited, so a visit only gets out of here by being rechecked.
pub type Album {
  // The key of a visit is its monster's number.
  visits: Map<Int, Visit> = Map(),
  pub last_monster: Size = 0,
  pub is_muted: Bool = false,
}

pub Album is Json

pub fn Album.new() -> Album { Album {} }

pub fn Album.holding(take visits: Map<Int, Visit>) -> Album { Album { visits } }

fn Album.saved(self, number: Int) -> Visit { @visits.get(number) else Visit() }

// The monster is the one that has this number.
pub fn Album.visit(self, number: Int, monster: Monster) -> Visit {
  claim result.fits(monster)
  claim if @saved(number).fits(monster) { result == @saved(number) }
  claim result.best_stars == @best_stars(number)

  var visit = @saved(number)
  visit.recheck(monster)
  visit
}

// Makes a move in one monster's visit, and returns what the move does.
pub fn Album.play<R: Owned>(
  edit self,
  number: Int,
  monster: Monster,
  move: fn(edit Visit) -> R,
) -> R {
  claim every other: Int { other == number or @saved(other) == (old self).saved(other) }
  claim @best_stars(number) >= (old self).best_stars(number)

  var visit = @visit(number, monster)
  outcome = move(edit visit)
  @visits[number] = visit
  outcome
}

// All but the notes and sweeps, for when there's no room to save those.
pub fn Album.without_notes(self) -> Album {
  claim every number: Int { result.saved(number) == @saved(number).without_notes() }
  claim result.last_monster == @last_monster and result.is_muted == @is_muted

  var lighter = copy self
  for _, edit visit in lighter.visits { visit = visit.without_notes() }
  lighter
}

pub fn Album.best_stars(self, number: Int) -> Stars { @saved(number).best_stars }

// The number of each monster that has a visit in the save.
pub fn Album.numbers_met(self) -> List<Int> { @visits.keys() }

// Whether the player has paint or notes for this visitor, and has yet to grant all of its wishes.
pub fn Album.is_under_way(self, visitor: Int) -> Bool {
  @saved(visitor).is_begun() and @saved(visitor).wishes_granted < wishes_each
}
