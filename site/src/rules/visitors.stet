// After the family come the visitors, who never run out. Each is grown from its number.
import random { Rng }
import ./family { family }
import ./monster { Horns, Look, Monster, Pattern, Wish }
import ./nerve { Field, Taste, Threshold, Tuft }
import ./skin { Patch }
import ./surprise { is_fair }
import ./trial { Tool, Touch, Trial }

pub const wishes_each = 3
const trials_sampled = 1200

const name_starts: List<Text> = ["Wob", "Snor", "Fiz", "Grum", "Bop", "Zig", "Plon", "Tod", "Mog"]
const name_ends: List<Text> = ["ble", "kin", "wick", "bo", "let", "zy", "dle"]

// The family are the first monsters, counting from 0. A number always gives the same monster.
pub fn monster_numbered(number: Int) -> Monster { family.get(number) else visitor(number) }

fn visitor(number: Int) -> Monster {
  claim result.wishes.size == wishes_each
  claim every wish in result.wishes { wish.has_none_to_spare(result.tufts) }

  // Once in a long while, the tufts are too much alike to make enough patterns.
  var rng = random.new(number)
  loop {
    guest = random_visitor(edit rng, number)
    if guest.wishes.size == wishes_each { return guest }
  }
}

fn random_visitor(edit rng: Rng, number: Int) -> Monster {
  tufts = random_tufts(edit rng)
  name =
    name_starts[number.floor_mod(name_starts.size)] + name_ends[number.floor_mod(name_ends.size)]
  Monster {
    name,
    look: Look { hue: rng.below(360), eyes: rng.between(1, 3), horns: pick(edit rng, Horns.all) },
    greeting: "Hello, I'm {name}! I heard that somebody here can read fur. Will you do mine?",
    advice: "Find the ticklish spot with feathers or strokes. Then hold the tuft near its threshold, and look for calming skin.",
    discovery: "So that's how I work. I'm going to tell everybody!",
    wishes: rare_wishes(edit rng, tufts),
    tufts,
  }
}

fn pick<T: Copy>(edit rng: Rng, choices: [T]) -> T {
  rng.choice(choices) else panic("there's nothing to pick from")
}

fn random_tufts(edit rng: Rng) -> List<Tuft> {
  // These are what a Monster asks of its tufts, so no number gives a visitor who can't be mapped.
  claim 3 <= result.size <= 5 and result.all(is_fair)

  count = rng.between(3, 5)

  // The spots are kept near one another, so that one tuft's ring crosses the next one's spot.
  first_column = rng.between(1, skin.columns - 1 - count)
  var tufts = List<Tuft>()
  for i in 0..count { tufts.push(random_tuft(edit rng, first_column + i)) }
  tufts
}

fn random_tuft(edit rng: Rng, column: Int) -> Tuft {
  claim is_fair(result)

  taste = pick(edit rng, [Taste.anything, :anything, :anything, :strokes_out, :strokes_in])
  threshold: Threshold = if taste == :anything { pick(edit rng, [1, 2, 2, 3, 4]) } else { 2 }
  center = skin.patch_at(column, rng.between(1, 2)) else panic("the spot is off the arm")

  // A tuft that needs two feathers gets a wider spot, or it would be tiresome to find.
  size = if threshold > 2 { 3 } else { rng.between(1, 3) }
  var spot: List<Patch> = [center]
  spot.extend(rng.sample(skin.ring_around(spot), Size(size - 1)))
  Tuft { field: Field(spot, random_ring(edit rng, spot), taste), threshold }
}

// Most rings are whole, some are open at one edge of the arm, and a few tufts have none.
fn random_ring(edit rng: Rng, spot: [Patch]) -> List<Patch> {
  ring = skin.ring_around(spot)
  match rng.below(6) {
    0 => []
    1 => ring.filter(patch => skin.row_of(patch) > 0)
    2 => ring.filter(patch => skin.row_of(patch) < skin.rows - 1)
    else => ring
  }
}

data Sighting { example: Trial, count: Int = 0 }

// Tickles at random, and wishes for the patterns that came up least. The rarest is last.
fn rare_wishes(edit rng: Rng, tufts: [Tuft]) -> List<Wish> {
  felt = skin.patches.filter(patch => tufts.any(tuft => tuft.field.zones[patch] != :plain))
  var sightings = Map<Pattern, Sighting>()
  for _ in 0..trials_sampled {
    example = random_trial(edit rng, felt)
    pattern = monster.pattern_from(tufts, example)
    if pattern.has(true) {
      sightings.get_or_insert(pattern, Sighting { example }).count += 1
    }
  }

  var rarest = sightings.values().sorted_by(sighting => sighting.count)
  rarest.truncate(wishes_each)
  rarest.reversed().map(sighting => Wish { example: sighting.example }.trimmed(tufts))
}

fn random_trial(edit rng: Rng, patches: [Patch]) -> Trial {
  var example = Trial()
  for patch in rng.sample(patches, trial.max_touches) {
    example = example.plus(Touch { tool: pick(edit rng, Tool.all), patch })
  }

  example
}
