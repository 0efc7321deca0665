// How near each tuft is to rising, as far as the player may know.
import ./bench { Bench }
import ./monster { Monster, Profile }
import ./nerve { Threshold, worth }
import ./sight { Attempt, Sight }
import ./trial { Trial }
import ./visit { Visit }

// The sum is the tuft's excitement minus its calming, if there's one to show.
pub data Gauge { sum: Int?, threshold: Threshold }

pub fn Gauge.is_lit(self) -> Bool { @sum is some(sum) and sum >= @threshold }

// The sight's sums are for the touches that were felt, so they show only while those are on the
// arm.
pub fn gauges_of(profile: Profile, sight: Sight, on_arm: Trial) -> List<Gauge> {
  require profile.thresholds.size == sight.sums.size

  List.filled_by(sight.sums.size, place => Gauge {
    sum: if sight.felt == on_arm { sight.sums[place] } else { none },
    threshold: profile.thresholds[place],
  })
}

pub proof fn gauges_are_true(
  monster: Monster,
  visit: Visit,
  bench: Bench,
  chosen_tuft: Int,
  attempt: Attempt?,
) {
  require 0 <= chosen_tuft < monster.tufts.size

  spec seen = Sight(monster, visit, bench, chosen_tuft, attempt)
  spec gauges = gauges_of(monster.profile(), seen, bench.trial)
  spec is_felt = visit.phase(monster) != :wishing or attempt?.trial == bench.trial
  claim gauges.map(gauge => gauge.threshold) == monster.tufts.map(tuft => tuft.threshold)

  // There's a sum just when it gives nothing away: the map is confirmed, and the touches are felt.
  claim every place, gauge in gauges {
    (gauge.sum is not none)
      == (visit.sketch(place).is_confirmed and is_felt and not bench.trial.touches.is_empty())
  }

  // A sum is that tuft's, for the touches now on the arm.
  claim every place, gauge in gauges {
    if gauge.sum is some(sum) {
      sum == bench.trial.touches.sum(touch => worth(monster.tufts[place].field, touch))
    }
  }

  // A gauge never contradicts the fur.
  claim every place, gauge in gauges {
    if gauge.sum is some(sum) { (sum >= gauge.threshold) == seen.standing[place] }
  }

  claim every place, gauge in gauges {
    gauge.is_lit() == (gauge.sum is not none and seen.standing[place])
  }
}
