// Six monsters that are made by hand. Each of the first five brings in one idea.
import ./monster { Look, Monster, Profile, Wish }
import ./nerve { Field, Taste, Threshold, Tuft }
import ./skin { patches_named, ring_around }
import ./trial { written }

internal const family: List<Monster> = [pip(), bramble(), nib(), swoosh(), mumble(), gran()]
pub const family_profiles: List<Profile> = family.map(member => member.profile())

fn bare(spot: Str, threshold: Threshold = 2, taste: Taste = :anything) -> Tuft {
  Tuft { field: Field(patches_named(spot), [], taste), threshold }
}

fn ringed(spot: Str, gap: Str = "", threshold: Threshold = 2, taste: Taste = :anything) -> Tuft {
  ticklish = patches_named(spot)
  calming = ring_around(ticklish).filter(patch => not patches_named(gap).has(patch))
  Tuft { field: Field(ticklish, calming, taste), threshold }
}

fn pip() -> Monster {
  Monster {
    name: "Pip",
    look: Look { hue: 172, eyes: 2, horns: :nubs },
    greeting: "Why am I only ticklish sometimes? Press on my arm, drag the feather along, and watch my fur!",
    advice: "Drag just one feather over the arm. Wherever this tuft stands up, paint the map ticklish.",
    discovery: "Each tuft listens to its own bit of skin, and two of them can share a patch!",
    tufts: [bare("C2 D2 D3"), bare("D2 E2 E3 F2")],
    wishes: [Wish { example: written(feathers: "E3") }, Wish { example: written(feathers: "D2") }],
  }
}

fn bramble() -> Monster {
  Monster {
    name: "Bramble",
    look: Look { hue: 262, eyes: 1, horns: :curls },
    greeting: "One feather makes me giggle. But two? Sometimes I feel nothing at all. Spooky!",
    advice: "Leave one feather on a ticklish patch, and drag a second one round it. Wherever the tuft lies down, the skin is calming.",
    discovery: "The skin round a ticklish spot hushes it. So more feathers can mean less tickle!",
    tufts: [ringed("C2"), ringed("D2 E2 E3", gap: "D1 E1 F1"), bare("E2 E3")],
    wishes: [
      Wish { example: written(feathers: "D2") },
      Wish { example: written(feathers: "E2 F2") },
      Wish { example: written(feathers: "C2 E2 E3") },
    ],
  }
}

fn nib() -> Monster {
  Monster {
    name: "Nib",
    look: Look { hue: 208, eyes: 3, horns: :feelers },
    greeting: "Ice makes me giggle in all the wrong places. Brrr! Will you find out why?",
    advice: "Ice does the opposite of a feather. One cube on calming skin is enough for a tuft that rises at 1.",
    discovery: "Ice numbs my ticklish spots, and wakes up the calm skin round them. I'm inside out!",
    tufts: [bare("C2 C3 D3"), ringed("D3", gap: "C2 C3 C4"), ringed("F2", threshold: 1)],
    wishes: [
      Wish { example: written(ice: "G2") },
      Wish { example: written(feathers: "D3", ice: "C2") },
      Wish { example: written(feathers: "D3", ice: "C2 G2") },
    ],
  }
}

fn swoosh() -> Monster {
  Monster {
    name: "Swoosh",
    look: Look { hue: 322, eyes: 2, horns: :feelers },
    greeting: "Putting my sweater on tickles. Taking it off tickles somewhere else. Explain that!",
    advice: "If a resting feather does nothing, try a stroke each way. A tuft that answers to one stroke is only calmed by that stroke, too.",
    discovery: "Some of my tufts only feel a stroke that goes their way. So that's the sweater solved!",
    tufts: [
      bare("C2 D2 D3", taste: :strokes_out),
      ringed("D2 D3", gap: "C3 C4 D4"),
      ringed("D2 E2", gap: "D1 E1 F1", taste: :strokes_in),
    ],
    wishes: [
      Wish { example: written(strokes_in: "E2") },
      Wish { example: written(strokes_out: "D3", strokes_in: "E2") },
      Wish { example: written(strokes_out: "D3", strokes_in: "D2") },
    ],
  }
}

fn mumble() -> Monster {
  Monster {
    name: "Mumble",
    look: Look { hue: 22, eyes: 1, horns: :nubs },
    greeting: "Um. I don't think I'm ticklish. One feather never does much. Maybe try a few?",
    advice: "For a tuft that rises at 3 or 4, try two feathers side by side. To find its calming skin, add a third feather at 4, or swap one for ice at 3.",
    discovery: "I am ticklish! My tufts add up little tickles, and wait until there's enough.",
    tufts: [
      ringed("B2 C2 B3 C3", gap: "A2 A3 A4 B4 C4", threshold: 4),
      ringed("D2 D3 E3", gap: "D1 E1", threshold: 3),
      ringed("E3 F3", gap: "D4 E4 F4"),
    ],
    wishes: [
      Wish { example: written(feathers: "D2 D3") },
      Wish { example: written(feathers: "E3", ice: "C2") },
      Wish { example: written(feathers: "B2 C2 F3") },
    ],
  }
}

fn gran() -> Monster {
  Monster {
    name: "Gran",
    look: Look { hue: 96, eyes: 3, horns: :curls },
    greeting: "Three hundred years, dearie, and nobody has mapped all five of my tufts. Do your worst.",
    advice: "Gran has one of everything. Each sweep is noted for all five tufts, so look at every map before you move on.",
    discovery: "Your own sense of touch has calming rings too, dearie. They help you feel just where a feather lands.",
    tufts: [
      ringed("B2 C3", gap: "A2 B1 B3"),
      ringed("C2 C3 D3", gap: "B4 C4 D4", taste: :strokes_in),
      ringed("D2 D3 E3", gap: "C4 D4 E4", threshold: 3),
      bare("E2 E3 F3", taste: :strokes_out),
      ringed("F2", threshold: 1),
    ],
    wishes: [
      Wish { example: written(feathers: "B2", strokes_out: "E2") },
      Wish { example: written(strokes_out: "E3", ice: "E2") },
      Wish { example: written(strokes_out: "E3", strokes_in: "D3") },
      Wish { example: written(feathers: "D2", strokes_out: "E3", strokes_in: "C3") },
    ],
  }
}
