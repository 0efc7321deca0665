// The trials that have been made on one monster. What the tufts did is never kept, but worked out
// afresh, so no save can make a note untrue.
import json { Json }
import ./bench { Sweep }
import ./skin { Patch }
import ./trial { Touch, Trial }

pub const max_notes = 1000

// The oldest note comes first.
pub type Notebook { pub readonly notes: List<Trial> = [] }
  claim @notes.size <= 1000
  claim every note in @notes { not note.touches.is_empty() }
  // The same touches in any order are one note.
  claim every later in 0..@notes.size {
    every earlier in 0..later { @notes[earlier].key() != @notes[later].key() }
  }

pub fn Notebook.new() -> Notebook {
  claim result.notes.is_empty()

  Notebook {}
}

// Makes this trial the latest note, unless the arm is bare.
pub fn Notebook.note(edit self, trial: Trial) {
  spec others = (old @notes).filter(note => note.key() != trial.key())
  claim @notes
    == if trial.touches.is_empty() {
      old @notes
    } else {
      others[max(others.size - 999, 0)..] + [trial]
    }

  if trial.touches.is_empty() { return }
  key = trial.key()
  @notes.retain(note => note.key() != key)
  if @notes.size == max_notes { @notes.remove(0) }
  @notes.push(trial)
}

pub spec fn Notebook.has_tried(self, trial: Trial) -> Bool {
  any note in @notes { is_permutation(note.touches, trial.touches) }
}

// The patches where the sweep's tool has been, with just its other touches, and the trial that it
// made at each.
pub fn Notebook.swept(self, sweep: Sweep) -> List<(Patch, Trial)> {
  claim every mark in result {
    @has_tried(mark.1)
      and mark.1.touches == sweep.fixed.touches + [Touch { tool: sweep.tool, patch: mark.0 }]
  }

  // No patch that was tried is left out.
  claim every patch in skin.patches {
    trial = sweep.fixed.plus(Touch { tool: sweep.tool, patch })
    if sweep.fixed.touch_on(patch) is none and @has_tried(trial) {
      any mark in result { mark.0 == patch }
    }
  }

  keys = @notes.map(note => note.key())
  skin.patches
    .filter(patch => sweep.fixed.touch_on(patch) is none)
    .map(patch => (patch, sweep.fixed.plus(Touch { tool: sweep.tool, patch })))
    .filter(((_, trial)) => keys.has(trial.key()))
}

pub data SavedNotebook { notes: List<Trial> = [] }

pub SavedNotebook is Json {
  null_is_none = false
  omits_defaults = true
}

// Testing the claims as they're written would compare every pair of notes at each reading.
pub Notebook is StandIn {
  fn stand_in(self) -> SavedNotebook { SavedNotebook { notes: @notes } }

  fn from_stand_in(take saved: SavedNotebook) -> Notebook? {
    if saved.notes.size > max_notes { return none }
    var keys = Set<Int>()
    for note in saved.notes {
      if note.touches.is_empty() or not keys.add(note.key()) { return none }
    }

    Notebook { notes: saved.notes }
  }
}
