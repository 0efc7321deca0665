// A wrong map is answered with evidence: a trial that doesn't go the way that the map says.
import ./nerve { Field, Taste, Tuft }
import ./skin { Patch }
import ./trial { Tool, Touch, Trial }

// Whether three touches are enough to find out all about a tuft. Feathers alone have to be able to
// raise it. An odd threshold hides the calming zone from feathers, so such a tuft has to feel ice.
pub fn is_fair(tuft: Tuft) -> Bool {
  (first, last) = outermost_spots(tuft.field) else return false
  (tuft.threshold <= 2 or first != last)
    and (tuft.threshold % 2 == 0 or tuft.field.taste == :anything)
}

// This isn't a claim on `is_fair`, where it would make the proof of `surprise` five times as slow.
pub proof fn what_is_fair(tuft: Tuft) {
  spec has_enough_spots = any first: Patch {
    tuft.field.zones[first] == :ticklish
      and (tuft.threshold <= 2
        or any other: Patch { other != first and tuft.field.zones[other] == :ticklish })
  }

  claim is_fair(tuft)
    == (has_enough_spots and (tuft.threshold % 2 == 0 or tuft.field.taste == :anything))
}

// Gives a trial that the map gets wrong, or none if the map is right.
pub fn surprise(tuft: Tuft, map: Field) -> Trial? {
  require is_fair(tuft)
  claim (result is none) == (map == tuft.field)
  claim if result is some(found) {
    tuft.rises(found) != Tuft { field: map, threshold: tuft.threshold }.rises(found)
  }

  imagined = Tuft { field: map, threshold: tuft.threshold }
  (first, last) = outermost_spots(tuft.field) else panic("a fair tuft has a ticklish spot")
  mistake = skin.patches.first_where(patch => map.zones[patch] != tuft.field.zones[patch])
  experiments(favorite_tool(tuft.field.taste), first, last, mistake else first)
    .first_where(trial => tuft.rises(trial) != imagined.rises(trial))
}

// These bring a tuft to either side of its threshold by its ticklish spots, and then try the patch
// that's in doubt. The simplest come first.
fn experiments(tool: Tool, first: Patch, last: Patch, doubtful: Patch) -> [Trial; 9] {
  one_spot = Trial().plus(Touch { tool, patch: first })
  two_spots = one_spot.plus(Touch { tool, patch: last })
  probe = Touch { tool, patch: doubtful }
  cold_probe = Touch { tool: :ice, patch: doubtful }
  [
    Trial().plus(probe),
    one_spot,
    Trial().plus(Touch { tool: :feather, patch: first }),
    Trial().plus(cold_probe),
    two_spots,
    one_spot.plus(probe),
    one_spot.plus(cold_probe),
    one_spot.plus(Touch { tool: :feather, patch: last }),
    two_spots.plus(probe),
  ]
}

fn outermost_spots(field: Field) -> (Patch, Patch)? {
  first = try skin.patches.first_where(patch => field.zones[patch] == :ticklish)
  last = try skin.patches.last_where(patch => field.zones[patch] == :ticklish)
  (first, last)
}

table favorite_tool(taste: Taste) -> Tool {
  :anything    => :feather
  :strokes_out => :stroke_out
  :strokes_in  => :stroke_in
}
