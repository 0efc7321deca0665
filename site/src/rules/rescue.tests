import json { Tree }
import ./album { as_saved, begin, finish }
import ./bench { Sweep }
import ./family { family }
import ./notebook { Notebook }
import ./right_moves { confirm_maps }
import ./skin
import ./trial { written }

// What the page starts from, if this text is saved.
fn opened(text: Str) -> Album { json.try_decode<Album>(text) else rescue(text) else Album() }

// The monsters in `played`, in the order that the save has them.
const met: List<Int> = [2, 0, 6, 1]

// Nib is painted, Pip is finished, a visitor is started over, and Bramble has had a map refused.
// Nib and Bramble have notes.
fn played() -> Album {
  var album = Album()
  album.last_monster = 2
  album.is_muted = true
  begin(edit album, 2)
  for number in [0, 6] { finish(edit album, number) }
  album.play(6, visitors.monster_numbered(6), visit => visit.start_over())
  album.play(1, family[1], visit => {
    confirm_maps(edit visit, family[1], 1)
    expect visit.check_map(family[1], 1) is not none
  })

  for number in [1, 2] {
    album.play(number, family[number], visit => {
      for names in ["C2", "C2 D2"] {
        visit.note(family[number], written(feathers: names), sweep: Sweep {})
      }
    })
  }

  album
}

// The path of this value, and of each inside it. One of a map's 32 zones stands for the rest.
fn paths_in(tree: Tree, path: List<Text>) -> List<List<Text>> {
  var found: List<List<Text>> = [path]
  match tree {
    :list(items) => for i, item in items {
      if i == 0 or items.size < skin.patch_count { found.append(paths_in(item, path + ["{i}"])) }
    }
    :object(fields) => for i, name in fields.names {
      found.append(paths_in(fields.values[i], path + [name]))
    }
    else => {}
  }

  found
}

// Puts the junk in place of each value of the save in turn.
fn expect_damage_to_stay_put(junk: Str) {
  album = played()
  whole = json.parse(json.encode(album)).tree()
  for path in paths_in(whole, []) {
    // A number that turns into another monster's has a test of its own.
    is_number = path.size == 3 and path[2] == "0"
    if path.is_empty() or (is_number and met.any(number => json.try_decode<Int>(junk) == number)) {
      continue
    }

    var marked = copy whole
    expect marked.put_at(path.map(step => step[..]), json.from_text("?"))
    text = marked.json().replace(`"?"`, junk)
    after = opened(text)
    expect path[0] == "last_monster" or after.last_monster == 2
    expect path[0] == "is_muted" or after.is_muted
    if path == ["visits"] { continue }
    for place, number in met {
      if path.get(1) != "{place}" {
        expect as_saved(after, number) == as_saved(album, number)
      } else if path.get(3) == "notebook" {
        expect as_saved(after, number).without_notes() == as_saved(album, number).without_notes()
        expect json.try_decode<Album>(text) is not none
          or as_saved(after, number).notebook == Notebook()
      } else if json.try_decode<Album>(text) is none {
        expect as_saved(after, number) == Visit()
      }
    }
  }
}

test "junk in one part of a save costs no other part anything" (junk: json.Sample) {
  set_time_limit(120s)
  expect_damage_to_stay_put(junk.tree().json())
}

test "a number that's out of range, a repeated name or a deep list costs no other part anything" {
  expect_damage_to_stay_put(
    each(
      "-3",
      "7",
      "1e999",
      "72057594037927937",
      `{"best_stars":1,"best_stars":2}`,
      "[".repeat(20_000) + "]".repeat(20_000),
    )
  )
}

test "a part whose number has turned into another monster's doesn't take that one's place" {
  album = played()
  (from, to) = (each(met), each(met))
  if from == to { return }
  after = opened(json.encode(album).replace("[{from},\{\"sketches", "[{to},\{\"sketches"))
  expect as_saved(after, from) == Visit()

  // With no map confirmed in either, nothing tells the visitor's part from Nib's, so the stars win.
  expect as_saved(after, to) == as_saved(album, if (from, to) == (6, 2) { from } else { to })
  for number in met {
    if number != from and number != to { expect as_saved(after, number) == as_saved(album, number) }
  }
}
