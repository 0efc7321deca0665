// Getting what can be had from a save that can't be read whole.
import json { Json }
import ./album { Album }
import ./monster { Monster }
import ./visit { Stars, Visit }
import ./visitors

// Reads a damaged save a part at a time, and leaves out the parts that can't be read. Returns none
// if the text isn't even a JSON object.
pub fn rescue(text: Str) -> Album? {
  // A name that's repeated, or a list that's too deep, spoils only the part that it's in.
  options = json.Options { allow_duplicates: true, keep_deeper_raw: true }
  save = json.parse_with(text, options) catch _ { return none }
  if save.root().as_object() is none { return none }

  var visits = Map<Int, Visit>()
  for part in save.at("visits").as_list() else json.no_items {
    if (readable<(Int, Visit)>(part) else readable_without_notes(part)) is some((number, visit)) {
      restore(edit visits, number, visit)
    }
  }

  var rescued = Album.holding(visits)
  rescued.last_monster = readable<Size>(save.at("last_monster")) else 0
  rescued.is_muted = readable<Bool>(save.at("is_muted")) else false
  rescued
}

fn readable<T: Json + Owned>(part: json.Node) -> T? {
  part.decode<T>() catch _ { return none }
}

// Damage to a monster's notes mustn't cost it paint or stars.
fn readable_without_notes(part: json.Node) -> (Int, Visit)? {
  (number, _) = try readable<(Int, json.RawJson)>(part)
  var members = List<Text>()
  for member in try part.item(1).as_object() {
    if member.name != "notebook" {
      members.push("{json.quote(member.name)}:{member.value.json()}")
    }
  }

  (number, try json.try_decode<Visit>("\{{members.join(",")}}"))
}

// If a damaged number has made two visits out to be one monster's, the likelier is kept.
fn restore(edit visits: Map<Int, Visit>, number: Int, take visit: Visit) {
  claim every other: Int {
    other == number or visits.get(other) == (old visits).get(other)
  }

  claim (old visits).has(number) or visits.get(number) == old visit

  if visits.get(number) is some(rival) {
    monster = visitors.monster_numbered(number)
    if likelihood(visit, monster) <= likelihood(rival, monster) { return }
  }

  visits[number] = visit
}

// A confirmed map tells whose a visit is, by being right or wrong. Failing that, stars are kept.
fn likelihood(visit: Visit, monster: Monster) -> (Int, Stars) {
  var agreement = 0
  for place, tuft in monster.tufts {
    sketch = visit.sketch(place)
    if sketch.is_confirmed {
      agreement += if sketch.map == tuft.field { 1 } else { -1 }
    }
  }

  (agreement, visit.best_stars)
}
