// The trials that have been made on one monster. What the tufts did is never kept, but worked out
// afresh, so no save can make a note untrue.
import json { Json }
import ./trial { Trial }

pub const max_notes = 1000

// The oldest note comes first.
pub type Notebook { pub readonly notes: List<Trial> = [] }
  claim @notes.size <= 1000
  claim every note in @notes { not note.touches.is_empty() }
  // The same touches in any order are one note.
  claim every later in 0..@notes.size {
    every earlier in 0..later { @notes[earlier].key() != @notes[later].key() }
  }

pub fn Notebook.new() -> Notebook {
  claim result.notes.is_empty()

  Notebook {}
}

// Makes this trial the latest note, unless the arm is bare.
pub fn Notebook.note(edit self, trial: Trial) {
  spec others = (old @notes).filter(note => note.key() != trial.key())
  claim @notes
    == if trial.touches.is_empty() {
      old @notes
    } else {
      others[max(others.size - 999, 0)..] + [trial]
    }

  if trial.touches.is_empty() { return }
  key = trial.key()
  @notes.retain(note => note.key() != key)
  if @notes.size == max_notes { @notes.remove(0) }
  @notes.push(trial)
}

data SavedNotebook { notes: List<Trial> = [] }

SavedNotebook is Json {
  null_is_none = false
  omits_defaults = true
}

// Testing the claims as they're written would compare every pair of notes at each reading.
pub Notebook is StandIn {
  fn stand_in(self) -> SavedNotebook { SavedNotebook { notes: @notes } }

  fn from_stand_in(take saved: SavedNotebook) -> Notebook? {
    if saved.notes.size > max_notes { return none }
    var keys = Set<Int>()
    for note in saved.notes {
      if note.touches.is_empty() or not keys.add(note.key()) { return none }
    }

    Notebook { notes: saved.notes }
  }
}
