// All that's saved in the browser.
import json { Json }
import ./family { family }
import ./visit { Visit }

// The key of a visit is its monster's number.
pub data Album { visits: Map<Int, Visit> = Map(), last_monster: Size = 0, is_muted: Bool = false }

pub Album is Json

pub fn Album.visit(self, number: Int) -> Visit { @visits.get(number) else Visit() }

pub fn Album.open(edit self, number: Int) -> edit Visit { @visits.get_or_insert(number, Visit()) }

// The number of the first visitor whose wishes have never been granted.
pub fn Album.waiting_visitor(self) -> Size {
  var number = family.size
  while @visit(number).best_stars > 0 { number += 1 }
  number
}
