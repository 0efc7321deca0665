// All that the page may show of how a monster feels. The puzzle depends on what this leaves out.
import ./bench { Bench, Sweep }
import ./monster { Monster, Pattern, pattern_from }
import ./nerve { Field, Tuft }
import ./notebook { Notebook }
import ./review { Doubts, Finding, Review }
import ./skin { Patch }
import ./trial { Touch, Trial }
import ./visit { Phase, Visit }

// A press of Tickle: the wish that it was for, and the touches that were on the arm.
pub data Attempt { wish: Size, trial: Trial, is_granted: Bool }

pub data Sight {
  phase: Phase,
  // Each tuft whose map has been confirmed, and none for the others.
  known: List<Tuft?>,
  // For a wish, the touches are held above the skin, and aren't felt until the player says so.
  felt: Trial,
  standing: Pattern,
  // Each confirmed tuft's excitement minus its calming, unless the skin is at rest.
  sums: List<Int?>,
  // Whether the chosen tuft stood up, at each patch that the sweep has been over.
  marks: List<(Patch, Bool)>,
  // What the chosen tuft did in each trial that's noted.
  findings: List<Finding>,
  // A wish that has been granted stays in view until the player moves on.
  wish_number: Size,
  wished: Pattern?,
}

pub fn Sight.new(
  monster: Monster,
  visit: Visit,
  bench: Bench,
  chosen_tuft: Int,
  attempt: Attempt?,
) -> Sight {
  require 0 <= chosen_tuft < monster.tufts.size
  spec phase_now = visit.phase(monster)
  claim result.phase == phase_now
  claim result.known.size == monster.tufts.size and result.standing.size == monster.tufts.size
  claim result.sums.size == monster.tufts.size
  claim every place, tuft in monster.tufts {
    result.standing[place] == tuft.rises(result.felt)
      and result.known[place] == if visit.sketch(place).is_confirmed { some(tuft) } else { none }
  }

  claim if phase_now != :wishing { result.felt == bench.trial and result.wished is none }
  claim if phase_now == :wishing and attempt is some(tried) { result.felt == tried.trial }

  // The wish that's shown before Tickle is the one that Tickle will judge, and the fur lies flat.
  claim if phase_now == :wishing and attempt is none {
    result.wished == monster.wishes[visit.wishes_granted].pattern(monster.tufts)
      and result.felt.touches.is_empty()
      and not result.standing.has(true)
  }

  // After Tickle, it's the one that was judged.
  claim result.wish_number == if attempt is some(tried) { tried.wish } else { visit.wishes_granted }
  claim if phase_now == :wishing and attempt is some(tried) and tried.wish < monster.wishes.size {
    result.wished == monster.wishes[tried.wish].pattern(monster.tufts)
  }

  // A mark says what the chosen tuft did in a trial that has been noted.
  claim every mark in result.marks {
    swept = bench.sweep.fixed.plus(Touch { tool: bench.sweep.tool, patch: mark.0 })
    visit.notebook.has_tried(swept) and mark.1 == monster.tufts[chosen_tuft].rises(swept)
  }

  claim if phase_now == :mapping {
    result.marks.map(mark => mark.0) == visit.notebook.swept(bench.sweep).map(mark => mark.0)
  }

  // Every note has a finding, which is true of the chosen tuft, and nothing else has one.
  claim result.findings.size == if phase_now == :mapping { visit.notebook.notes.size } else { 0 }
  claim every place, finding in result.findings {
    finding.trial == visit.notebook.notes[place]
      and finding.did_rise == monster.tufts[chosen_tuft].rises(finding.trial)
  }

  phase = visit.phase(monster)
  felt = if phase == :wishing { attempt?.trial else Trial() } else { bench.trial }
  wish_number = attempt?.wish else visit.wishes_granted
  has_wish = phase == :wishing and wish_number < monster.wishes.size
  known = List.filled_by(monster.tufts.size, place => {
    if visit.sketch(place).is_confirmed { some(monster.tufts[place]) } else { none }
  })

  Sight {
    phase,
    known,
    felt,
    standing: pattern_from(monster.tufts, felt),
    sums: known.map(tuft => sum_of(try tuft, felt)),
    marks: if phase == :mapping {
      marks_of(monster.tufts[chosen_tuft], visit.notebook, bench.sweep)
    } else {
      []
    },
    findings: if phase == :mapping {
      findings_of(monster.tufts[chosen_tuft], visit.notebook)
    } else {
      []
    },
    wish_number,
    wished: if has_wish { monster.wishes[wish_number].pattern(monster.tufts) } else { none },
  }
}

fn sum_of(tuft: Tuft, felt: Trial) -> Int? {
  if felt.touches.is_empty() { return none }
  feeling = tuft.field.feeling(felt)
  feeling.excitement - feeling.calming
}

fn marks_of(tuft: Tuft, notebook: Notebook, sweep: Sweep) -> List<(Patch, Bool)> {
  notebook.swept(sweep).map(((patch, trial)) => (patch, tuft.rises(trial)))
}

fn findings_of(tuft: Tuft, notebook: Notebook) -> List<Finding> {
  notebook.notes.map(trial => Finding { trial, did_rise: tuft.rises(trial) })
}

// Whatever the visit says, a trial is counted against a map exactly when it's noted and the map
// gets it wrong. So a right map has none against it.
pub proof fn only_wrong_predictions_count(
  monster: Monster,
  visit: Visit,
  bench: Bench,
  chosen_tuft: Int,
  map: Field,
) {
  require 0 <= chosen_tuft < monster.tufts.size and visit.phase(monster) == :mapping

  spec tuft = monster.tufts[chosen_tuft]
  spec imagined = Tuft { ..tuft, field: map }
  spec counted = Review(Sight(monster, visit, bench, chosen_tuft, none).findings, imagined)
  claim counted.trial_count == visit.notebook.notes.size
  claim counted.against_count
    == visit.notebook.notes.count(note => imagined.rises(note) != tuft.rises(note))
  claim if map == tuft.field { counted.against_count == 0 }
}

// Whether the two have risen alike in each trial that's noted, and in the one on the arm.
spec fn have_acted_alike(tuft: Tuft, twin: Tuft, bench: Bench, notebook: Notebook) -> Bool {
  every trial: Trial {
    if trial == bench.trial or notebook.has_tried(trial) { tuft.rises(trial) == twin.rises(trial) }
  }
}

// Give the unconfirmed tufts any other zones and tastes that the trials so far allow, and the
// monster any other wishes. The player sees just the same.
pub proof fn unconfirmed_zones_are_hidden(
  monster: Monster,
  twin: Monster,
  visit: Visit,
  bench: Bench,
  chosen_tuft: Int,
  attempt: Attempt?,
) {
  require 0 <= chosen_tuft < monster.tufts.size and twin.tufts.size == monster.tufts.size
  require visit.phase(monster) == :mapping
  require every place, tuft in monster.tufts {
    if visit.sketch(place).is_confirmed {
      twin.tufts[place] == tuft
    } else {
      have_acted_alike(tuft, twin.tufts[place], bench, visit.notebook)
    }
  }

  claim Sight(monster, visit, bench, chosen_tuft, attempt)
    == Sight(twin, visit, bench, chosen_tuft, attempt)

  // The marks agree because each is about a trial that has been noted.
  prove marks_of(monster.tufts[chosen_tuft], visit.notebook, bench.sweep)
    == marks_of(twin.tufts[chosen_tuft], visit.notebook, bench.sweep)
}

// With the same paint and threshold, a tuft that has acted alike gets the same count and doubts.
pub proof fn the_notebook_tells_only_of_trials(
  monster: Monster,
  twin: Monster,
  visit: Visit,
  bench: Bench,
  chosen_tuft: Int,
) {
  require 0 <= chosen_tuft < monster.tufts.size and twin.tufts.size == monster.tufts.size

  spec (tuft, other) = (monster.tufts[chosen_tuft], twin.tufts[chosen_tuft])

  require other.threshold == tuft.threshold and visit.phase(monster) == :mapping
  require every note in visit.notebook.notes { other.rises(note) == tuft.rises(note) }

  spec seen = Sight(monster, visit, bench, chosen_tuft, none)
  spec twin_seen = Sight(twin, visit, bench, chosen_tuft, none)
  spec imagined = Tuft { ..tuft, field: visit.sketch(chosen_tuft).map }
  claim seen.marks == twin_seen.marks
  claim Review(seen.findings, imagined) == Review(twin_seen.findings, imagined)
  claim Doubts(seen.findings, imagined) == Doubts(twin_seen.findings, imagined)

  prove every tried: Trial {
    if visit.notebook.has_tried(tried) { other.rises(tried) == tuft.rises(tried) }
  } by {
    if visit.notebook.notes.first_where(note => is_permutation(note.touches, tried.touches))
        is some(note) {
      nerve.order_does_not_matter(tuft, note, tried)
      nerve.order_does_not_matter(other, note, tried)
    }
  }

  prove marks_of(tuft, visit.notebook, bench.sweep) == marks_of(other, visit.notebook, bench.sweep)
  prove seen.findings == twin_seen.findings
}

// During the wishes, nothing that's done on the arm changes what's seen. Only Tickle does.
pub proof fn results_wait_for_tickle(
  monster: Monster,
  visit: Visit,
  bench: Bench,
  other_bench: Bench,
  chosen_tuft: Int,
  attempt: Attempt?,
) {
  require 0 <= chosen_tuft < monster.tufts.size and visit.phase(monster) == :wishing

  claim Sight(monster, visit, bench, chosen_tuft, attempt)
    == Sight(monster, visit, other_bench, chosen_tuft, attempt)
}
