// Trials and patterns, put into sentences.
import ./rules/bench { Sweep }
import ./rules/gauge { Gauge }
import ./rules/monster { Pattern, tuft_names }
import ./rules/nerve { Field, Tuft }
import ./rules/review { Doubts, Review }
import ./rules/skin
import ./rules/trial { Trial }

pub fn listed(items: [Text]) -> Text {
  last = items.last() else return ""
  if items.size == 1 { last } else { "{items[..items.size - 1].join(", ")} and {last}" }
}

pub fn touches_in(trial: Trial) -> Text {
  listed(trial.touches.map(touch => "{touch.tool.noun} on {skin.name_of(touch.patch)}"))
}

pub fn standing_names(pattern: Pattern) -> List<Text> {
  var names = List<Text>()
  for tuft, is_up in pattern {
    if is_up { names.push(tuft_names[tuft]) }
  }

  names
}

pub fn outcome(trial: Trial, pattern: Pattern) -> Text {
  if trial.touches.is_empty() { return "The skin is at rest." }
  names = standing_names(pattern)
  reaction = match names.size {
    0 => "No tuft stands up"
    1 => "{names[0]} stands up"
    else => "{listed(names)} stand up"
  }

  "{reaction} for {touches_in(trial)}."
}

pub fn sweep_name(sweep: Sweep) -> Text {
  if sweep.fixed.touches.is_empty() { return "{sweep.tool.label} alone" }
  "{sweep.tool.label} beside {touches_in(sweep.fixed)}"
}

// Says what the marks on a map mean.
pub fn sweep_legend(sweep: Sweep, name: Str) -> Text {
  others = sweep.fixed.touches.map(touch => skin.name_of(touch.patch))
  company = if others.is_empty() { "alone" } else { "plus {listed(others)}" }
  "Marks for {sweep.tool.noun}, {company}: ▲ {name} stood up, • it lay flat."
}

pub fn tally(review: Review) -> Text {
  (against, total) = (review.against_count.with_commas(), review.trial_count.with_commas())
  match (review.against_count, review.trial_count) {
    (_, 0) => ""
    (0, 1) => "Your one trial agrees with this map."
    (_, 1) => "Your one trial goes against this map."
    (0, _) => "All {total} of your trials agree with this map."
    (1, _) => "1 of your {total} trials goes against this map."
    else => "{against} of your {total} trials go against this map."
  }
}

// Tells a screen reader what has a "?".
pub fn doubts_in(doubts: Doubts) -> Text {
  var parts = doubts.patches.map(skin.name_of)
  if doubts.has_taste { parts.push("the choice of stroke") }
  if parts.is_empty() { "" } else { "In doubt: {listed(parts)}." }
}

pub fn working(tuft: Tuft, trial: Trial) -> Text {
  feeling = tuft.field.feeling(trial)
  total = feeling.excitement - feeling.calming
  "{feeling.excitement} excitement − {feeling.calming} calming = {signed(total)}"
}

pub fn reading(gauge: Gauge) -> Text {
  if gauge.sum is some(sum) {
    "{signed(sum)} of {gauge.threshold}"
  } else {
    "needs {gauge.threshold}"
  }
}

fn signed(number: Int) -> Text { "{if number < 0 { "−" } else { "" }}{number.abs()}" }

pub fn zones_of(field: Field, name: Str) -> Text {
  ticklish = listed(field.patches_in(:ticklish).map(skin.name_of))
  calming = listed(field.patches_in(:calming).map(skin.name_of))
  "{name} is ticklish at {ticklish}"
    + if calming.is_empty() { "." } else { ", and calmed at {calming}." }
}
