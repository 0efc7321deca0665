// When a tuft of fur stands up.
import ./skin { Patch, patch_count }
import ./trial { Tool, Touch, Trial }

pub type Zone = plain | ticklish | calming

// Which touches a tuft can feel at all.
pub type Taste = anything | strokes_out | strokes_in

// What a tuft listens to. The player's map of a tuft is a Field too, which may be wrong.
pub data Field { zones: [Zone; patch_count] = [Zone.plain; patch_count], taste: Taste = :anything }

pub type Threshold = Int where 1 <= it <= 4

pub data Tuft { field: Field, threshold: Threshold }

pub data Feeling { excitement: Int = 0, calming: Int = 0 }

pub table feels(taste: Taste, tool: Tool) -> Bool {
  :anything    | _           => true
  :strokes_out | :stroke_out => true
  :strokes_in  | :stroke_in  => true
  _            | _           => false
}

// Ice does the opposite of what a feather does.
table effect(zone: Zone, tool: Tool) -> Feeling {
  :plain    | _    => Feeling {}
  :ticklish | :ice => Feeling { calming: 2 }
  :ticklish | _    => Feeling { excitement: 2 }
  :calming  | :ice => Feeling { excitement: 1 }
  :calming  | _    => Feeling { calming: 1 }
}

pub fn Field.feeling_from(self, touch: Touch) -> Feeling {
  // A touch excites or it calms, and never does some of each.
  claim result.excitement == max(worth(self, touch), 0)
  claim result.calming == max(-worth(self, touch), 0)

  if feels(@taste, touch.tool) { effect(@zones[touch.patch], touch.tool) } else { Feeling {} }
}

// A feeling depends on this trial alone. Nothing is carried over from the one before.
pub fn Field.feeling(self, trial: Trial) -> Feeling {
  claim result.excitement == trial.touches.sum(touch => max(worth(self, touch), 0))
  claim result.calming == trial.touches.sum(touch => max(-worth(self, touch), 0))
  claim result.excitement - result.calming == trial.touches.sum(touch => worth(self, touch))

  Feeling {
    excitement: trial.touches.sum(touch => @feeling_from(touch).excitement),
    calming: trial.touches.sum(touch => @feeling_from(touch).calming),
  }
}

pub fn Tuft.rises(self, trial: Trial) -> Bool {
  claim result == (trial.touches.sum(touch => worth(@field, touch)) >= @threshold)

  // No tuft stands up on resting skin, or for a touch that's nowhere in its zones.
  claim if result {
    any touch in trial.touches { @field.zones[touch.patch] != :plain }
  }

  // A tuft that answers to one direction never stands up without a stroke in that direction.
  claim if result and @field.taste == :strokes_out {
    any touch in trial.touches { touch.tool == :stroke_out }
  }

  claim if result and @field.taste == :strokes_in {
    any touch in trial.touches { touch.tool == :stroke_in }
  }

  feeling = @field.feeling(trial)
  feeling.excitement - feeling.calming >= @threshold
}

// What a touch is worth to a tuft, as the page explains it. This is only for claims, and shares
// no code with the tables above.
pub spec fn worth(field: Field, touch: Touch) -> Int {
  if field.taste == :strokes_out and touch.tool != :stroke_out { return 0 }
  if field.taste == :strokes_in and touch.tool != :stroke_in { return 0 }
  for_feather = match field.zones[touch.patch] {
    :ticklish => 2
    :calming => -1
    :plain => 0
  }

  if touch.tool == :ice { -for_feather } else { for_feather }
}

pub proof fn order_does_not_matter(tuft: Tuft, first: Trial, second: Trial) {
  require is_permutation(first.touches, second.touches)
  claim tuft.rises(first) == tuft.rises(second)
}

pub fn Field.new(ticklish: [Patch], calming: [Patch], taste: Taste) -> Field {
  claim result.taste == taste
  claim every patch: Patch { (result.zones[patch] == :ticklish) == ticklish.has(patch) }

  var field = Field { taste }
  for patch in calming { field.zones[patch] = :calming }
  for patch in ticklish { field.zones[patch] = :ticklish }
  field
}

pub fn Field.patches_in(self, zone: Zone) -> List<Patch> {
  claim every patch: Patch { result.has(patch) == (@zones[patch] == zone) }

  skin.patches.filter(patch => @zones[patch] == zone)
}
