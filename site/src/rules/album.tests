import ./family { family }
import ./nerve { Field }
import ./right_moves { confirm_maps, grant_wishes }
import ./skin
import ./trial { Trial }

// Pip and Bramble, whose first two tufts and wishes are different.
type Who = Int where 0 <= it <= 1
type Place = Int where 0 <= it <= 2

type Move =
  | map_right(Place)
  | map_all
  | smudge(Place)
  | check(Place)
  | grant
  | grant_all
  | miss
  | start_over

// What the README says of one monster's progress, kept as plainly as it can be.
data Model {
  maps: [Field; 3] = [Field {}; 3],
  confirmed: Set<Int> = Set(),
  granted: Int = 0,
  mistakes: Set<Text> = Set(),
  best_stars: Int = 0,
}

fn check_in_both(edit visit: Visit, edit model: Model, monster: Monster, tuft: Int) {
  is_right = model.maps[tuft] == monster.tufts[tuft].field
  expect (visit.check_map(monster, tuft) is none) == is_right
  if is_right { model.confirmed.add(tuft) } else { model.mistakes.add("map") }
}

fn paint_in_both(edit visit: Visit, edit model: Model, tuft: Int, map: Field) {
  for patch in skin.patches { visit.paint(tuft, patch, map.zones[patch]) }
  if not model.confirmed.has(tuft) { model.maps[tuft] = map }
}

// No wish is for flat fur, so a bare arm always misses.
fn tickle_in_both(edit visit: Visit, edit model: Model, monster: Monster, is_right: Bool) {
  wish = monster.wishes[min(model.granted, monster.wishes.size - 1)]
  is_open = model.confirmed.size == monster.tufts.size and model.granted < monster.wishes.size
  expect visit.try_wish(monster, if is_right { wish.example } else { Trial() })
    == (is_open and is_right)
  if not is_open { return }
  if is_right { model.granted += 1 } else { model.mistakes.add("wish") }
  if model.granted == monster.wishes.size {
    model.best_stars = max(model.best_stars, 3 - model.mistakes.size)
  }
}

fn move_in_both(edit visit: Visit, edit model: Model, monster: Monster, move: Move) {
  count = monster.tufts.size
  match move {
    :map_right(place) =>
      paint_in_both(edit visit, edit model, place % count, monster.tufts[place % count].field)
    :smudge(place) =>
      paint_in_both(edit visit, edit model, place % count, Field([0], [1], :anything))
    :check(place) => check_in_both(edit visit, edit model, monster, place % count)
    :map_all => for place, tuft in monster.tufts {
      paint_in_both(edit visit, edit model, place, tuft.field)
      check_in_both(edit visit, edit model, monster, place)
    }
    :grant => tickle_in_both(edit visit, edit model, monster, true)
    :grant_all => for _ in monster.wishes { tickle_in_both(edit visit, edit model, monster, true) }
    :miss => tickle_in_both(edit visit, edit model, monster, false)
    :start_over => {
      visit.start_over()
      model = Model { best_stars: model.best_stars }
    }
  }
}

test "two monsters' progress follows a plain model, through a save after every move" (
  moves: List<(Who, Move)>,
) {
  var album = Album(), models = [Model {}, Model {}]
  for (who, move) in moves {
    album.play(
      who,
      family[who],
      visit => move_in_both(edit visit, edit models[who], family[who], move),
    )
    album = json.decode<Album>(json.encode(album))
    for number, model in models {
      visit = album.visit(number, family[number])
      expect visit.wishes_granted == model.granted and visit.stars() == 3 - model.mistakes.size
      expect album.best_stars(number) == model.best_stars
      for tuft, map in model.maps {
        expect visit.sketch(tuft).map == map
        expect visit.sketch(tuft).is_confirmed == model.confirmed.has(tuft)
      }
    }
  }
}

// A visit just as the save has it, before it's rechecked.
pub fn as_saved(album: Album, number: Int) -> Visit { album.saved(number) }

pub fn finish(edit album: Album, number: Int) {
  guest = visitors.monster_numbered(number)
  album.play(number, guest, visit => {
    confirm_maps(edit visit, guest, guest.tufts.size)
    grant_wishes(edit visit, guest, guest.wishes.size)
  })
}

pub fn begin(edit album: Album, number: Int) {
  album.play(number, visitors.monster_numbered(number), visit => visit.paint(0, 0, :ticklish))
}
