// What the monster says.
import ./rules/monster { Pattern, Profile, tuft_names }
import ./rules/trial { Trial }
import ./rules/visit { Phase }
import ./words

pub type Remark =
  | no_room
  | surprised(tuft: Int, evidence: Trial, did_rise: Bool)
  | mapped(tuft: Int)
  | all_mapped
  | granted
  | missed(wished: Pattern, standing: Pattern)
  | hinted(is_whole: Bool)

// The pattern is the one that's being wished for, if any.
pub fn speech(profile: Profile, phase: Phase, wished: Pattern?, remark: Remark?) -> Text {
  usual = if wished is some(pattern) {
    request(pattern)
  } else if phase == :mapping {
    profile.greeting
  } else {
    profile.discovery
  }

  said = remark else return usual
  match said {
    :no_room =>
      "Three at once is all I can bear! Drag one somewhere else, or tap it to take it off."
    :surprised(tuft, evidence, did_rise) => surprise(tuft_names[tuft], evidence, did_rise)
    :mapped(tuft) => "Yes! That's exactly how {tuft_names[tuft]} feels."
    :all_mapped => "That's every tuft mapped! Now I have a wish. {usual}"
    :granted => "Hee hee hee! That's just what I wished for!"
    :missed(pattern, standing) => complaint(pattern, standing)
    :hinted(false) => "Psst! I'd start like this. {usual}"
    :hinted(true) => "Psst! That should do it. Press Tickle!"
  }
}

fn surprise(name: Str, evidence: Trial, did_rise: Bool) -> Text {
  touches = words.touches_in(evidence)
  if did_rise {
    "Ooh! Your map says {name} lies flat for {touches}. But it stands up!"
  } else {
    "Hmm. Your map says {name} stands up for {touches}. But it lies flat!"
  }
}

fn request(pattern: Pattern) -> Text {
  names = words.listed(words.standing_names(pattern))
  if pattern.has(false) {
    "Can you raise {names}, and no other tuft?"
  } else {
    "Can you raise all my tufts at once?"
  }
}

fn complaint(wished: Pattern, standing: Pattern) -> Text {
  var faults = List<Text>()
  for tuft, is_up in standing {
    if is_up == wished[tuft] { continue }
    faults.push("{tuft_names[tuft]} {if is_up { "stood up" } else { "stayed flat" }}")
  }

  "Not quite! {words.listed(faults)}."
}
