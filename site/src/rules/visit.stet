// How far the player has got with one monster: first its maps, and then its wishes.
import json { Json }
import ./bench { Sweep }
import ./monster { Monster }
import ./nerve { Field, Taste, Tuft, Zone }
import ./notebook { Notebook }
import ./skin { Patch }
import ./surprise { surprise }
import ./trial { Trial }

pub data Sketch { map: Field = Field {}, is_confirmed: Bool = false }

pub type Stars = Int where 0 <= it <= 3

pub type Visit {
  // The key is the tuft's place in the row.
  sketches: Map<Int, Sketch> = Map(),
  pub readonly wishes_granted: Size = 0,
  pub readonly had_wrong_map: Bool = false,
  pub readonly had_missed_wish: Bool = false,
  pub readonly best_stars: Stars = 0,
  pub readonly notebook: Notebook = Notebook(),
}
  // Stars are never taken away, and only a try at a wish can grant one or earn them.
  claim every method { @best_stars >= old @best_stars }
  claim every method except [try_wish] {
    @best_stars == old @best_stars and @wishes_granted <= old @wishes_granted
  }
  // Only starting over forgives a mistake, or changes a map that has been confirmed.
  claim every method except [start_over] {
    (@had_wrong_map or not old @had_wrong_map) and (@had_missed_wish or not old @had_missed_wish)
  }
  claim every method except [start_over] {
    every tuft: Int {
      if (old self).sketch(tuft).is_confirmed { @sketch(tuft).map == (old self).sketch(tuft).map }
    }
  }
  // Play never leads to a visit that `recheck` would change. The exceptions claim so themselves.
  claim every method except [check_map, try_wish, recheck] {
    every monster: Monster { @fits(monster) or not (old self).fits(monster) }
  }
  // Only a check confirms a map.
  claim every method except [check_map] {
    every tuft: Int {
      (old self).sketch(tuft).is_confirmed or not @sketch(tuft).is_confirmed
    }
  }
  // Notes are made by `note` alone, and only a check or starting over wipes them.
  claim every method except [note, check_map, start_over] { @notebook == old @notebook }

pub Visit is Json

pub type Phase = mapping | wishing | finished

pub fn Visit.new() -> Visit {
  claim every tuft: Int { result.sketch(tuft) == Sketch {} }
  claim result.wishes_granted == 0 and result.best_stars == 0
  claim not result.had_wrong_map and not result.had_missed_wish
  claim result.notebook == Notebook()

  Visit {}
}

pub fn Visit.sketch(self, tuft: Int) -> Sketch { @sketches.get(tuft) else Sketch {} }

pub fn Visit.is_begun(self) -> Bool { not @sketches.is_empty() or not @notebook.notes.is_empty() }

// The paint, the wishes and the stars.
pub fn Visit.without_notes(take self) -> Visit {
  claim identical(result, Visit { ..old self, notebook: Notebook() })

  Visit { ..self, notebook: Notebook() }
}

spec fn keeps_other_sketches(before: Visit, after: Visit, tuft: Int) -> Bool {
  every other: Int { other == tuft or after.sketch(other) == before.sketch(other) }
}

// Whether play could have led to this: each confirmed map is right, and no wish was granted early.
pub spec fn Visit.fits(self, monster: Monster) -> Bool {
  every place, tuft in monster.tufts {
    if @sketch(place).is_confirmed {
      @sketch(place).map == tuft.field
    } else {
      @wishes_granted == 0
    }
  }
}

// Takes back whatever a saved visit says that can't be so. The paint stays, to be checked again.
pub fn Visit.recheck(edit self, monster: Monster) {
  claim @fits(monster)
  claim if (old self).fits(monster) { self == old self }
  claim every tuft: Int { @sketch(tuft).map == (old self).sketch(tuft).map }
  claim every place, tuft in monster.tufts {
    if @sketch(place).map == tuft.field { @sketch(place) == (old self).sketch(place) }
  }

  claim identical(self, Visit { ..old self, sketches: @sketches, wishes_granted: @wishes_granted })

  for place, tuft in monster.tufts {
    if @sketch(place).is_confirmed and @sketch(place).map != tuft.field {
      @sketches[place].is_confirmed = false
    }
  }

  if @next_unmapped(monster) is not none { @wishes_granted = 0 }
}

pub fn Visit.next_unmapped(self, monster: Monster) -> Int? {
  claim if result is some(tuft) {
    0 <= tuft < monster.tufts.size and not @sketch(tuft).is_confirmed
  }

  for tuft in 0..monster.tufts.size {
    if not @sketch(tuft).is_confirmed { return tuft }
  }

  none
}

pub fn Visit.phase(self, monster: Monster) -> Phase {
  spec is_mapped = every tuft in 0..monster.tufts.size { @sketch(tuft).is_confirmed }
  claim (result != :mapping) == is_mapped
  claim (result == :finished) == (is_mapped and @wishes_granted >= monster.wishes.size)

  if @next_unmapped(monster) is not none { return :mapping }
  if @wishes_granted < monster.wishes.size { :wishing } else { :finished }
}

pub fn Visit.paint(edit self, tuft: Int, patch: Patch, zone: Zone) {
  claim every i, sketch in old @sketches {
    if sketch.is_confirmed { @sketches.get(i) == sketch }
  }

  spec before = (old self).sketch(tuft)
  claim before.is_confirmed or @sketch(tuft).map.zones[patch] == zone
  claim every other: Patch {
    other == patch or @sketch(tuft).map.zones[other] == before.map.zones[other]
  }

  claim @sketch(tuft).map.taste == before.map.taste
  claim keeps_other_sketches(old self, self, tuft)
  claim identical(self, Visit { ..old self, sketches: @sketches })

  if @sketch(tuft).is_confirmed { return }
  @sketches.get_or_insert(tuft, Sketch {}).map.zones[patch] = zone
}

pub fn Visit.mark_taste(edit self, tuft: Int, taste: Taste) {
  claim every i, sketch in old @sketches {
    if sketch.is_confirmed { @sketches.get(i) == sketch }
  }

  spec before = (old self).sketch(tuft)
  claim before.is_confirmed or @sketch(tuft).map == Field { ..before.map, taste }
  claim keeps_other_sketches(old self, self, tuft)
  claim identical(self, Visit { ..old self, sketches: @sketches })

  if @sketch(tuft).is_confirmed { return }
  @sketches.get_or_insert(tuft, Sketch {}).map.taste = taste
}

// Notes a trial, and the sweep that made it if there's one, while the monster is being mapped.
pub fn Visit.note(edit self, monster: Monster, trial: Trial, sweep: Sweep? = none) {
  // Notes never cost paint or a star.
  claim identical(self, Visit { ..old self, notebook: @notebook })
  claim if @phase(monster) == :mapping {
    trial.touches.is_empty() or @notebook.notes.last() == trial
  } else {
    @notebook == old @notebook
  }

  claim every note in @notebook.notes { note == trial or (old @notebook).notes.has(note) }

  // No other note is lost, but for the oldest of 1,000.
  claim every place, note in (old @notebook).notes {
    note.key() == trial.key()
      or @notebook.notes.has(note)
      or (place == 0 and (old @notebook).notes.size == 1000)
  }

  if @phase(monster) != :mapping { return }
  @notebook.note(trial)
  if sweep is some(current) { @notebook.note_sweep(current) }
}

// Confirms a map that's right. For one that's wrong, it gives a trial that shows so.
pub fn Visit.check_map(edit self, monster: Monster, tuft: Int) -> Trial? {
  require 0 <= tuft < monster.tufts.size
  claim @sketch(tuft).map == (old self).sketch(tuft).map
  claim @sketch(tuft).is_confirmed == (@sketch(tuft).map == monster.tufts[tuft].field)
  claim (result is none) == @sketch(tuft).is_confirmed
  claim if result is some(found) {
    Tuft { ..monster.tufts[tuft], field: @sketch(tuft).map }.rises(found)
      != monster.tufts[tuft].rises(found)
  }

  claim keeps_other_sketches(old self, self, tuft)
  claim @had_wrong_map == (old @had_wrong_map or result is not none)
  claim identical(self, Visit {
    ..old self,
    sketches: @sketches,
    had_wrong_map: @had_wrong_map,
    notebook: @notebook,
  })

  claim @notebook == if @phase(monster) == :mapping { old @notebook } else { Notebook() }
  claim if (old self).fits(monster) { @fits(monster) }

  map = @sketch(tuft).map
  evidence = surprise(monster.tufts[tuft], map)
  @sketches[tuft] = Sketch { map, is_confirmed: evidence is none }
  if evidence is not none { @had_wrong_map = true }
  if @phase(monster) != :mapping { @notebook = Notebook() }
  evidence
}

// Tries these touches on the wish that's next, and returns whether they granted it.
pub fn Visit.try_wish(edit self, monster: Monster, trial: Trial) -> Bool {
  spec before = old self
  claim result
    == (before.phase(monster) == :wishing
      and monster.wishes[before.wishes_granted].is_granted_by(monster.tufts, trial))
  claim @wishes_granted == before.wishes_granted + if result { 1 } else { 0 }
  claim identical(@sketches, before.sketches) and @best_stars >= before.best_stars
  claim if before.fits(monster) { @fits(monster) }
  claim @had_wrong_map == before.had_wrong_map
  claim @had_missed_wish
    == (before.had_missed_wish or (before.phase(monster) == :wishing and not result))

  // The stars are given with the last wish, and at no other time.
  claim if result and @phase(monster) == :finished {
    @best_stars == max(before.best_stars, @stars())
  } else {
    @best_stars == before.best_stars
  }

  if @phase(monster) != :wishing { return false }
  if not monster.wishes[@wishes_granted].is_granted_by(monster.tufts, trial) {
    @had_missed_wish = true
    return false
  }

  @wishes_granted += 1
  if @wishes_granted == monster.wishes.size { @best_stars = max(@best_stars, @stars()) }
  true
}

// One star is for finishing, one for having no map refused, and one for missing no wish.
pub fn Visit.stars(self) -> Stars {
  claim (result == 3) == (not @had_wrong_map and not @had_missed_wish)
  claim (result == 1) == (@had_wrong_map and @had_missed_wish)
  claim result >= 1

  1 + (if @had_wrong_map { 0 } else { 1 }) + (if @had_missed_wish { 0 } else { 1 })
}

pub fn Visit.start_over(edit self) {
  claim every tuft: Int { @sketch(tuft) == Sketch {} }
  claim @wishes_granted == 0 and not @had_wrong_map and not @had_missed_wish
  claim @notebook == Notebook()

  self = Visit { best_stars: @best_stars, notebook: Notebook() }
}
