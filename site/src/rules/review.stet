// Holding a map up against the player's own trials. Nothing here is given the real tuft, so it
// can't tell more than they do.
import ./nerve { Tuft }
import ./trial { Trial }

// What one tuft did in a trial that's noted.
pub data Finding { trial: Trial, did_rise: Bool }

pub data Review {
  trial_count: Size,
  against_count: Size,
  // The finding against the map that has the fewest touches, and is the latest in a tie.
  clearest: Finding?,
}

// The imagined tuft has the player's map, and the real one's threshold.
pub fn Finding.goes_against(self, imagined: Tuft) -> Bool { imagined.rises(@trial) != @did_rise }

// The oldest finding comes first.
pub fn Review.new(findings: [Finding], imagined: Tuft) -> Review {
  claim result.trial_count == findings.size
  claim result.against_count
    == findings.count(finding => imagined.rises(finding.trial) != finding.did_rise)
  claim (result.clearest is none) == (result.against_count == 0)
  claim if result.clearest is some(shown) {
    any place, finding in findings { finding == shown and is_clearest(findings, place, imagined) }
  }

  var against_count = 0, clearest: Finding? = none
  for finding in findings {
    if not finding.goes_against(imagined) { continue }
    against_count += 1
    if clearest is some(best) and best.trial.touches.size < finding.trial.touches.size { continue }
    clearest = finding
  }

  Review { trial_count: findings.size, against_count, clearest }
}

spec fn is_clearest(findings: [Finding], place: Int, imagined: Tuft) -> Bool {
  size = findings[place].trial.touches.size
  findings[place].goes_against(imagined) and every other_place, other in findings {
    if other.goes_against(imagined) {
      other.trial.touches.size > size or (other.trial.touches.size == size and other_place <= place)
    }
  }
}
