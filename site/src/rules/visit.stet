// How far the player has got with one monster: first its maps, and then its wishes.
import json { Json }
import ./monster { Monster }
import ./nerve { Field, Taste, Tuft, Zone }
import ./skin { Patch }
import ./surprise { surprise }
import ./trial { Trial }

pub data Sketch { map: Field = Field {}, is_confirmed: Bool = false }

pub type Stars = Int where 0 <= it <= 3

pub data Visit {
  // The key is the tuft's place in the row.
  sketches: Map<Int, Sketch> = Map(),
  wishes_granted: Size = 0,
  had_wrong_map: Bool = false,
  had_missed_wish: Bool = false,
  best_stars: Stars = 0,
}

pub Visit is Json

pub type Phase = mapping | wishing | finished

pub fn Visit.sketch(self, tuft: Int) -> Sketch { @sketches.get(tuft) else Sketch {} }

pub fn Visit.next_unmapped(self, monster: Monster) -> Int? {
  for tuft in 0..monster.tufts.size {
    if not @sketch(tuft).is_confirmed { return tuft }
  }

  none
}

pub fn Visit.phase(self, monster: Monster) -> Phase {
  spec is_mapped = every tuft in 0..monster.tufts.size { @sketch(tuft).is_confirmed }
  claim (result != :mapping) == is_mapped
  claim (result == :finished) == (is_mapped and @wishes_granted >= monster.wishes.size)

  if @next_unmapped(monster) is not none { return :mapping }
  if @wishes_granted < monster.wishes.size { :wishing } else { :finished }
}

pub fn Visit.paint(edit self, tuft: Int, patch: Patch, zone: Zone) {
  claim every i, sketch in old @sketches {
    if sketch.is_confirmed { @sketches.get(i) == sketch }
  }

  if @sketch(tuft).is_confirmed { return }
  @sketches.get_or_insert(tuft, Sketch {}).map.zones[patch] = zone
}

pub fn Visit.mark_taste(edit self, tuft: Int, taste: Taste) {
  claim every i, sketch in old @sketches {
    if sketch.is_confirmed { @sketches.get(i) == sketch }
  }

  if @sketch(tuft).is_confirmed { return }
  @sketches.get_or_insert(tuft, Sketch {}).map.taste = taste
}

// Confirms a map that's right. For one that's wrong, it gives a trial that shows so.
pub fn Visit.check_map(edit self, monster: Monster, tuft: Int) -> Trial? {
  require 0 <= tuft < monster.tufts.size
  claim @sketch(tuft).map == (old self).sketch(tuft).map
  claim @sketch(tuft).is_confirmed == (@sketch(tuft).map == monster.tufts[tuft].field)
  claim (result is none) == @sketch(tuft).is_confirmed
  claim if result is some(found) {
    Tuft { ..monster.tufts[tuft], field: @sketch(tuft).map }.rises(found)
      != monster.tufts[tuft].rises(found)
  }

  map = @sketch(tuft).map
  evidence = surprise(monster.tufts[tuft], map)
  @sketches[tuft] = Sketch { map, is_confirmed: evidence is none }
  if evidence is not none { @had_wrong_map = true }
  evidence
}

// Tries these touches on the wish that's next, and returns whether they granted it.
pub fn Visit.try_wish(edit self, monster: Monster, trial: Trial) -> Bool {
  spec before = old self
  claim result
    == (before.phase(monster) == :wishing
      and monster.wishes[before.wishes_granted].is_granted_by(monster.tufts, trial))
  claim @wishes_granted == before.wishes_granted + if result { 1 } else { 0 }
  claim identical(@sketches, before.sketches) and @best_stars >= before.best_stars

  if @phase(monster) != :wishing { return false }
  if not monster.wishes[@wishes_granted].is_granted_by(monster.tufts, trial) {
    @had_missed_wish = true
    return false
  }

  @wishes_granted += 1
  if @wishes_granted == monster.wishes.size { @best_stars = max(@best_stars, @stars()) }
  true
}

// One star is for finishing, one for having no map refused, and one for missing no wish.
pub fn Visit.stars(self) -> Stars {
  1 + (if @had_wrong_map { 0 } else { 1 }) + (if @had_missed_wish { 0 } else { 1 })
}

pub fn Visit.start_over(edit self) { self = Visit { best_stars: @best_stars } }
