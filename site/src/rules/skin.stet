// The skin of an arm is a honeycomb of patches. Every other row is set half a patch to the right.

pub const columns = 8
pub const rows = 4
pub const patch_count = columns * rows

// Patches are numbered along each row, from the shoulder to the hand.
pub type Patch = Int where 0 <= it < patch_count

pub const patches: List<Patch> = List.filled_by(patch_count, number => Patch(number))

const column_letters = "ABCDEFGH"

pub fn column_of(patch: Patch) -> Int { patch % columns }
pub fn row_of(patch: Patch) -> Int { patch / columns }

pub fn patch_at(column: Int, row: Int) -> Patch? {
  if 0 <= column < columns and 0 <= row < rows { row * columns + column } else { none }
}

// A patch is named like a square of a chessboard, as in "C2".
pub fn name_of(patch: Patch) -> Text {
  "{Char(column_letters[column_of(patch)])}{row_of(patch) + 1}"
}

// Reads names that are written in the source, as in "C2 D2".
pub fn patches_named(names: Str) -> List<Patch> {
  names.words().list().map(name => {
    patches.first_where(patch => name_of(patch) == name) else panic("there's no patch {name}")
  })
}

// How far along the arm a patch is, in half patches.
pub fn half_steps_along(patch: Patch) -> Int { 2 * column_of(patch) + row_of(patch) % 2 }

pub fn are_neighbors(a: Patch, b: Patch) -> Bool {
  along = (half_steps_along(a) - half_steps_along(b)).abs()
  across = (row_of(a) - row_of(b)).abs()
  (along, across) is (2, 0) | (1, 1)
}

// The patches that touch a spot, and aren't part of it.
pub fn ring_around(spot: [Patch]) -> List<Patch> {
  claim every patch in result { not spot.has(patch) }
  claim if spot.size == 1 { not result.is_empty() }

  patches.filter(patch => not spot.has(patch) and spot.any(inner => are_neighbors(inner, patch)))
}
