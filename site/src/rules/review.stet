// Holding a map up against the player's own trials. Nothing here is given the real tuft, so it
// can't tell more than they do.
import ./nerve { Field, Taste, Tuft, Zone }
import ./skin { Patch }
import ./trial { Trial }

// What one tuft did in a trial that's noted.
pub data Finding { trial: Trial, did_rise: Bool }

pub data Review {
  trial_count: Size,
  against_count: Size,
  // The finding against the map that has the fewest touches, and is the latest in a tie.
  clearest: Finding?,
}

// The imagined tuft has the player's map, and the real one's threshold.
pub fn Finding.goes_against(self, imagined: Tuft) -> Bool { imagined.rises(@trial) != @did_rise }

// The oldest finding comes first.
pub fn Review.new(findings: [Finding], imagined: Tuft) -> Review {
  claim result.trial_count == findings.size
  claim result.against_count
    == findings.count(finding => imagined.rises(finding.trial) != finding.did_rise)
  claim (result.clearest is none) == (result.against_count == 0)
  claim if result.clearest is some(shown) {
    any place, finding in findings { finding == shown and is_clearest(findings, place, imagined) }
  }

  var against_count = 0, clearest: Finding? = none
  for finding in findings {
    if not finding.goes_against(imagined) { continue }
    against_count += 1
    if clearest is some(best) and best.trial.touches.size < finding.trial.touches.size { continue }
    clearest = finding
  }

  Review { trial_count: findings.size, against_count, clearest }
}

spec fn is_clearest(findings: [Finding], place: Int, imagined: Tuft) -> Bool {
  size = findings[place].trial.touches.size
  findings[place].goes_against(imagined) and every other_place, other in findings {
    if other.goes_against(imagined) {
      other.trial.touches.size > size or (other.trial.touches.size == size and other_place <= place)
    }
  }
}

// The parts of a map that could be changed, each by itself, and still agree with every finding.
pub data Doubts { patches: List<Patch> = [], has_taste: Bool = false }

// A map that has a finding against it has no doubts.
pub fn Doubts.new(findings: [Finding], imagined: Tuft) -> Doubts {
  spec agrees = every finding in findings { imagined.rises(finding.trial) == finding.did_rise }
  claim every patch: Patch {
    result.patches.has(patch)
      == (agrees and any zone: Zone {
        zone != imagined.field.zones[patch] and explains(repainted(imagined, patch, zone), findings)
      })
  }

  claim result.has_taste
    == (agrees and any taste: Taste {
      taste != imagined.field.taste and explains(with_taste(imagined, taste), findings)
    })

  if not explains(imagined, findings) { return Doubts {} }
  Doubts {
    patches: skin.patches.filter(patch => Zone.all.any(zone => {
      zone != imagined.field.zones[patch] and explains(repainted(imagined, patch, zone), findings)
    })),
    has_taste: Taste.all.any(taste => {
      taste != imagined.field.taste and explains(with_taste(imagined, taste), findings)
    }),
  }
}

fn explains(imagined: Tuft, findings: [Finding]) -> Bool {
  claim result == every finding in findings { imagined.rises(finding.trial) == finding.did_rise }

  not findings.any(finding => finding.goes_against(imagined))
}

fn repainted(tuft: Tuft, patch: Patch, zone: Zone) -> Tuft {
  claim result.threshold == tuft.threshold and result.field.taste == tuft.field.taste
  claim every other: Patch {
    result.field.zones[other] == if other == patch { zone } else { tuft.field.zones[other] }
  }

  var changed = copy tuft
  changed.field.zones[patch] = zone
  changed
}

fn with_taste(tuft: Tuft, taste: Taste) -> Tuft {
  Tuft { ..tuft, field: Field { ..tuft.field, taste } }
}
