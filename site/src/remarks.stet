// What the monster says.
import ./rules/monster { Monster, tuft_names }
import ./rules/trial { Trial }
import ./words

pub type Remark = no_room | surprised(tuft: Int, evidence: Trial) | mapped(tuft: Int)

pub fn speech(monster: Monster, remark: Remark?) -> Text {
  said = remark else return monster.greeting
  match said {
    :no_room =>
      "Three at once is all I can bear! Drag one somewhere else, or tap it to take it off."
    :surprised(tuft, evidence) =>
      surprise(tuft_names[tuft], evidence, monster.tufts[tuft].rises(evidence))
    :mapped(tuft) => "Yes! That's exactly how {tuft_names[tuft]} feels."
  }
}

fn surprise(name: Str, evidence: Trial, did_rise: Bool) -> Text {
  touches = words.touches_in(evidence)
  if did_rise {
    "Ooh! Your map says {name} lies flat for {touches}. But look, it's up!"
  } else {
    "Hmm. Your map says {name} stands up for {touches}. But look, it's flat!"
  }
}
