// The patch that the pointer or the arrow keys are on.
import ./rules/skin { Patch }

pub var patch: Patch? = none

const first_patch: Patch = 0

pub fn point_at(target: Patch?) { @patch = target }

// The keys need a patch to start from, even if the pointer has left.
pub fn current() -> Patch {
  @patch = @patch else first_patch
  @patch else first_patch
}

// Moves by an arrow key, and stops at the edges. Returns false for any other key.
pub fn step(key: Str) -> Bool {
  (along, across) = match key {
    "ArrowLeft" => (-1, 0)
    "ArrowRight" => (1, 0)
    "ArrowUp" => (0, -1)
    "ArrowDown" => (0, 1)
    else => return false
  }

  from = current()
  @patch = skin.patch_at(skin.column_of(from) + along, skin.row_of(from) + across) else from
  true
}
