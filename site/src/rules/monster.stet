// A monster is a row of tufts, and some patterns that it would like to feel.
import ./nerve { Threshold, Tuft }
import ./surprise { is_fair }
import ./trial { Trial }

// Tufts are named for their colors, in this order from the shoulder to the hand.
pub const tuft_names: List<Text> = ["Cherry", "Mango", "Lime", "Sky", "Plum"]

// Whether each tuft is standing up.
pub type Pattern = List<Bool>

pub type Horns = nubs | curls | feelers

pub data Look { hue: Int, eyes: Int, horns: Horns }

// A wish isn't kept as a pattern, but as the touches that the monster has in mind. So it can't ask
// for a pattern that no legal touches make.
pub data Wish { example: Trial }

pub data Monster {
  name: Text,
  look: Look,
  // These are what it says at the start, the notebook's advice, and what it has learned by the end.
  greeting: Text,
  advice: Text,
  discovery: Text,
  tufts: List<Tuft> where 1 <= it.size <= 5 and it.all(is_fair),
  wishes: List<Wish>,
}

// What a monster tells anyone, which is all but its zones, its tastes and its wishes.
pub data Profile {
  name: Text,
  look: Look,
  greeting: Text,
  advice: Text,
  discovery: Text,
  thresholds: List<Threshold>,
  wish_count: Int,
}

pub fn Monster.profile(self) -> Profile {
  claim result.thresholds == @tufts.map(tuft => tuft.threshold)
    and result.wish_count == @wishes.size

  Profile {
    name: @name,
    look: @look,
    greeting: @greeting,
    advice: @advice,
    discovery: @discovery,
    thresholds: @tufts.map(tuft => tuft.threshold),
    wish_count: @wishes.size,
  }
}

pub proof fn a_profile_gives_nothing_away(monster: Monster, twin: Monster) {
  require twin == Monster { ..monster, tufts: twin.tufts, wishes: twin.wishes }
  require twin.tufts.map(tuft => tuft.threshold) == monster.tufts.map(tuft => tuft.threshold)
  require twin.wishes.size == monster.wishes.size
  claim twin.profile() == monster.profile()
}

pub fn pattern_from(tufts: [Tuft], trial: Trial) -> Pattern {
  claim result.size == tufts.size
  claim every i, tuft in tufts { result[i] == tuft.rises(trial) }

  tufts.map(tuft => tuft.rises(trial))
}

pub fn Wish.pattern(self, tufts: [Tuft]) -> Pattern {
  claim result == tufts.map(tuft => tuft.rises(@example))

  pattern_from(tufts, @example)
}

pub fn Wish.is_granted_by(self, tufts: [Tuft], trial: Trial) -> Bool {
  // Only the pattern counts, and not whether these are the touches that the monster had in mind.
  claim result == every i, tuft in tufts { tuft.rises(trial) == @pattern(tufts)[i] }

  pattern_from(tufts, trial) == @pattern(tufts)
}

// Whether the wish needs every touch of its example, so that no hint gives one that does nothing.
pub spec fn Wish.has_none_to_spare(self, tufts: [Tuft]) -> Bool {
  every touch in @example.touches { not @is_granted_by(tufts, @example.without(touch.patch)) }
}

// If some of the example's touches grant the wish, there are at least as many as in `fewest`.
spec fn is_no_fewer(wish: Wish, tufts: [Tuft], other: Trial, fewest: Trial) -> Bool {
  if other.touches.all(touch => wish.example.touches.has(touch))
      and wish.is_granted_by(tufts, other) {
    other.touches.size >= fewest.touches.size
  } else {
    true
  }
}

// The same wish, with the fewest of its touches that still grant it. A tie goes to the earliest.
pub fn Wish.trimmed(self, tufts: [Tuft]) -> Wish {
  claim result.pattern(tufts) == @pattern(tufts)
  claim result.example.touches
    == @example.touches.filter(touch => result.example.touches.has(touch))
  claim result.has_none_to_spare(tufts)
  claim every other: Trial { is_no_fewer(self, tufts, other, result.example) }

  enough = @example.parts().filter(part => @is_granted_by(tufts, part))
  fewest = enough.min_by(part => part.touches.size) else panic("an example grants its own wish")
  prove every other: Trial { is_no_fewer(self, tufts, other, fewest) } by {
    if other.touches.all(touch => @example.touches.has(touch)) {
      trial.no_choice_is_left_out(@example, other)
    }
  }

  prove every touch in fewest.touches { not @is_granted_by(tufts, fewest.without(touch.patch)) }

  Wish { example: fewest }
}

// The touches of the example, up to the first that the player doesn't have on the arm yet.
pub fn Wish.hint_after(self, trial: Trial) -> Trial {
  claim result.touches.size <= @example.touches.size
  claim result.touches == @example.touches[..result.touches.size]

  // It gives away one new touch at most, and stops short of the example only to give one.
  claim every i in 0..result.touches.size - 1 { trial.touches.has(result.touches[i]) }
  claim result == @example or any touch in result.touches { not trial.touches.has(touch) }

  var hint = Trial()
  for touch in @example.touches {
    hint = hint.plus(touch)
    if not trial.touches.has(touch) { break }
  }

  hint
}

pub proof fn every_wish_can_be_granted(wish: Wish, tufts: [Tuft]) {
  claim wish.is_granted_by(tufts, wish.example)
}

// Whatever is on the arm, a player who asks for three hints in a row is left with the wish.
pub proof fn hints_lead_to_the_wish(wish: Wish, tufts: [Tuft], trial: Trial) {
  claim wish.is_granted_by(tufts, wish.hint_after(wish.hint_after(wish.hint_after(trial))))
  claim wish.hint_after(wish.hint_after(wish.hint_after(trial))) == wish.example
}
