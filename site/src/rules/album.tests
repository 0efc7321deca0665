import json { Tree }
import ./bench { Sweep }
import ./nerve { Field }
import ./notebook { Notebook }
import ./right_moves { confirm_maps, grant_wishes }
import ./skin
import ./trial { Trial, written }

// Pip and Bramble, whose first two tufts and wishes are different.
type Who = Int where 0 <= it <= 1
type Place = Int where 0 <= it <= 2

type Move =
  | map_right(Place)
  | map_all
  | smudge(Place)
  | check(Place)
  | grant
  | grant_all
  | miss
  | start_over

// What the README says of one monster's progress, kept as plainly as it can be.
data Model {
  maps: [Field; 3] = [Field {}; 3],
  confirmed: Set<Int> = Set(),
  granted: Int = 0,
  mistakes: Set<Text> = Set(),
  best_stars: Int = 0,
}

fn check_in_both(edit visit: Visit, edit model: Model, monster: Monster, tuft: Int) {
  is_right = model.maps[tuft] == monster.tufts[tuft].field
  expect (visit.check_map(monster, tuft) is none) == is_right
  if is_right { model.confirmed.add(tuft) } else { model.mistakes.add("map") }
}

fn paint_in_both(edit visit: Visit, edit model: Model, tuft: Int, map: Field) {
  for patch in skin.patches { visit.paint(tuft, patch, map.zones[patch]) }
  if not model.confirmed.has(tuft) { model.maps[tuft] = map }
}

// No wish is for flat fur, so a bare arm always misses.
fn tickle_in_both(edit visit: Visit, edit model: Model, monster: Monster, is_right: Bool) {
  wish = monster.wishes[min(model.granted, monster.wishes.size - 1)]
  is_open = model.confirmed.size == monster.tufts.size and model.granted < monster.wishes.size
  expect visit.try_wish(monster, if is_right { wish.example } else { Trial() })
    == (is_open and is_right)
  if not is_open { return }
  if is_right { model.granted += 1 } else { model.mistakes.add("wish") }
  if model.granted == monster.wishes.size {
    model.best_stars = max(model.best_stars, 3 - model.mistakes.size)
  }
}

fn move_in_both(edit visit: Visit, edit model: Model, monster: Monster, move: Move) {
  count = monster.tufts.size
  match move {
    :map_right(place) =>
      paint_in_both(edit visit, edit model, place % count, monster.tufts[place % count].field)
    :smudge(place) =>
      paint_in_both(edit visit, edit model, place % count, Field([0], [1], :anything))
    :check(place) => check_in_both(edit visit, edit model, monster, place % count)
    :map_all => for place, tuft in monster.tufts {
      paint_in_both(edit visit, edit model, place, tuft.field)
      check_in_both(edit visit, edit model, monster, place)
    }
    :grant => tickle_in_both(edit visit, edit model, monster, true)
    :grant_all => for _ in monster.wishes { tickle_in_both(edit visit, edit model, monster, true) }
    :miss => tickle_in_both(edit visit, edit model, monster, false)
    :start_over => {
      visit.start_over()
      model = Model { best_stars: model.best_stars }
    }
  }
}

test "two monsters' progress follows a plain model, through a save after every move" (
  moves: List<(Who, Move)>,
) {
  var album = Album(), models = [Model {}, Model {}]
  for (who, move) in moves {
    album.play(
      who,
      family[who],
      visit => move_in_both(edit visit, edit models[who], family[who], move),
    )
    album = json.decode<Album>(json.encode(album))
    for number, model in models {
      visit = album.visit(number, family[number])
      expect visit.wishes_granted == model.granted and visit.stars() == 3 - model.mistakes.size
      expect album.best_stars(number) == model.best_stars
      for tuft, map in model.maps {
        expect visit.sketch(tuft).map == map
        expect visit.sketch(tuft).is_confirmed == model.confirmed.has(tuft)
      }
    }
  }
}

fn finish(edit album: Album, number: Int) {
  guest = visitors.monster_numbered(number)
  album.play(number, guest, visit => {
    confirm_maps(edit visit, guest, guest.tufts.size)
    grant_wishes(edit visit, guest, guest.wishes.size)
  })
}

fn begin(edit album: Album, number: Int) {
  album.play(number, visitors.monster_numbered(number), visit => visit.paint(0, 0, :ticklish))
}

test "the visitor who waits is the latest to be left partway, or else a new one" {
  var album = Album()
  expect album.waiting_visitor(0) == 6
  for number in 6..=7 { finish(edit album, number) }
  album.play(6, visitors.monster_numbered(6), visit => visit.start_over())
  expect album.waiting_visitor(0) == 8
  begin(edit album, 6)
  expect album.waiting_visitor(0) == 6
  begin(edit album, 8)
  expect album.waiting_visitor(0) == 8
  finish(edit album, 8)
  expect album.waiting_visitor(0) == 6
  finish(edit album, 6)
  expect album.waiting_visitor(0) == 9
}

test "a visitor who's in stays, unless another was left partway, and a bad number is no visitor" {
  var album = Album()
  for number in [2, -1, 72_057_594_037_927_937] { begin(edit album, number) }
  expect album.waiting_visitor(2) == 6 and album.waiting_visitor(9) == 9
  begin(edit album, 7)
  expect album.waiting_visitor(9) == 7
  begin(edit album, 72_057_594_037_927_936)
  expect album.waiting_visitor(7) == 72_057_594_037_927_936
}

// What the page starts from, if this text is saved.
fn opened(text: Str) -> Album { json.try_decode<Album>(text) else rescue(text) else Album() }

// The monsters in `played`, in the order that the save has them.
const met: List<Int> = [2, 0, 6, 1]

// Nib is painted, Pip is finished, a visitor is started over, and Bramble has had a map refused.
// Nib and Bramble have notes.
fn played() -> Album {
  var album = Album { last_monster: 2, is_muted: true }
  begin(edit album, 2)
  for number in [0, 6] { finish(edit album, number) }
  album.play(6, visitors.monster_numbered(6), visit => visit.start_over())
  album.play(1, family[1], visit => {
    confirm_maps(edit visit, family[1], 1)
    expect visit.check_map(family[1], 1) is not none
  })

  for number in [1, 2] {
    album.play(number, family[number], visit => {
      for names in ["C2", "C2 D2"] {
        visit.note(family[number], written(feathers: names), sweep: Sweep {})
      }
    })
  }

  album
}

// The path of this value, and of each inside it. One of a map's 32 zones stands for the rest.
fn paths_in(tree: Tree, path: List<Text>) -> List<List<Text>> {
  var found: List<List<Text>> = [path]
  match tree {
    :list(items) => for i, item in items {
      if i == 0 or items.size < skin.patch_count { found.append(paths_in(item, path + ["{i}"])) }
    }
    :object(fields) => for i, name in fields.names {
      found.append(paths_in(fields.values[i], path + [name]))
    }
    else => {}
  }

  found
}

// Puts the junk in place of each value of the save in turn.
fn expect_damage_to_stay_put(junk: Str) {
  album = played()
  whole = json.parse(json.encode(album)).tree()
  for path in paths_in(whole, []) {
    // A number that turns into another monster's has a test of its own.
    is_number = path.size == 3 and path[2] == "0"
    if path.is_empty() or (is_number and met.any(number => json.try_decode<Int>(junk) == number)) {
      continue
    }

    var marked = copy whole
    expect marked.put_at(path.map(step => step[..]), json.from_text("?"))
    text = marked.json().replace(`"?"`, junk)
    after = opened(text)
    expect path[0] == "last_monster" or after.last_monster == 2
    expect path[0] == "is_muted" or after.is_muted
    if path == ["visits"] { continue }
    for place, number in met {
      if path.get(1) != "{place}" {
        expect after.saved(number) == album.saved(number)
      } else if path.get(3) == "notebook" {
        expect after.saved(number).without_notes() == album.saved(number).without_notes()
        expect json.try_decode<Album>(text) is not none
          or after.saved(number).notebook == Notebook()
      } else if json.try_decode<Album>(text) is none {
        expect after.saved(number) == Visit()
      }
    }
  }
}

test "junk in one part of a save costs no other part anything" (junk: json.Sample) {
  set_time_limit(120s)
  expect_damage_to_stay_put(junk.tree().json())
}

test "nor does a number that's out of range, a repeated name or a deep list" {
  expect_damage_to_stay_put(
    each(
      "-3",
      "7",
      "1e999",
      "72057594037927937",
      `{"best_stars":1,"best_stars":2}`,
      "[".repeat(20_000) + "]".repeat(20_000),
    )
  )
}

test "a part whose number has turned into another monster's doesn't take that one's place" {
  album = played()
  (from, to) = (each(met), each(met))
  if from == to { return }
  after = opened(json.encode(album).replace("[{from},\{\"sketches", "[{to},\{\"sketches"))
  expect after.saved(from) == Visit()

  // With no map confirmed in either, nothing tells the visitor's part from Nib's, so the stars win.
  expect after.saved(to) == album.saved(if (from, to) == (6, 2) { from } else { to })
  for number in met {
    if number != from and number != to { expect after.saved(number) == album.saved(number) }
  }
}
