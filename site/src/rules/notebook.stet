// The trials that have been made on one monster. What the tufts did is never kept, but worked out
// afresh, so no save can make a note untrue.
import json { Json }
import ./bench { Sweep }
import ./skin { Patch }
import ./trial { Touch, Trial }

pub const max_notes = 1000

pub type Notebook {
  // The oldest note comes first.
  pub readonly notes: List<Trial> = [],
  // Each sweep in which a touch was put down or dragged, with the latest first. One that has too
  // few marks to be listed is kept, since other sweeps' trials may give it more.
  pub readonly sweeps: List<Sweep> = [],
}
  claim @notes.size <= 1000
  claim every note in @notes { not note.touches.is_empty() }
  // The same touches in any order are one note.
  claim every later in 0..@notes.size {
    every earlier in 0..later { @notes[earlier].key() != @notes[later].key() }
  }

pub fn Notebook.new() -> Notebook {
  claim result.notes.is_empty() and result.sweeps.is_empty()

  Notebook {}
}

// Makes this trial the latest note, unless the arm is bare.
pub fn Notebook.note(edit self, trial: Trial) {
  spec others = (old @notes).filter(note => note.key() != trial.key())
  claim @notes
    == if trial.touches.is_empty() {
      old @notes
    } else {
      others[max(others.size - 999, 0)..] + [trial]
    }

  claim @sweeps == old @sweeps

  if trial.touches.is_empty() { return }
  key = trial.key()
  @notes.retain(note => note.key() != key)
  if @notes.size == max_notes { @notes.remove(0) }
  @notes.push(trial)
}

pub fn Notebook.note_sweep(edit self, sweep: Sweep) {
  claim @sweeps == [sweep] + (old @sweeps).filter(other => other.key() != sweep.key())
  claim @notes == old @notes

  key = sweep.key()
  @sweeps.retain(other => other.key() != key)
  @sweeps.insert(0, sweep)
}

// The sweeps that have two marks or more, each with how many.
pub fn Notebook.listed_sweeps(self) -> List<(Sweep, Int)> {
  tested claim result
    == @sweeps.map(sweep => (sweep, Int(@swept(sweep).size))).filter(row => row.1 >= 2)

  // There may be hundreds of sweeps, so their marks are all counted in one pass.
  var marks = Map<Int, Int>()
  for note in @notes {
    for touch in note.touches {
      marks.increment(Sweep { fixed: note.without(touch.patch), tool: touch.tool }.key())
    }
  }

  @sweeps.map(sweep => (sweep, marks.get(sweep.key()) else 0)).filter(((_, count)) => count >= 2)
}

pub fn Notebook.has_tried(self, tried: Trial) -> Bool {
  claim result == any note in @notes { is_permutation(note.touches, tried.touches) }

  key = tried.key()
  prove every note in @notes {
    (note.key() == key) == is_permutation(note.touches, tried.touches)
  } by {
    trial.keys_tell_trials_apart(note, tried)
  }

  @notes.any(note => note.key() == key)
}

// The patches where the sweep's tool has been, with just its other touches, and the trial that it
// made at each.
pub fn Notebook.swept(self, sweep: Sweep) -> List<(Patch, Trial)> {
  claim every mark in result {
    @has_tried(mark.1)
      and mark.1.touches == sweep.fixed.touches + [Touch { tool: sweep.tool, patch: mark.0 }]
  }

  // No patch that was tried is left out.
  claim every patch in skin.patches {
    trial = sweep.fixed.plus(Touch { tool: sweep.tool, patch })
    if sweep.fixed.touch_on(patch) is none and @has_tried(trial) {
      any mark in result { mark.0 == patch }
    }
  }

  var marks = List<(Patch, Trial)>()
  for patch in skin.patches {
    trial = sweep.fixed.plus(Touch { tool: sweep.tool, patch })
    if sweep.fixed.touch_on(patch) is none and @has_tried(trial) { marks.push((patch, trial)) }
  }

  marks
}

pub data SavedNotebook { notes: List<Trial> = [], sweeps: List<Sweep> = [] }

pub SavedNotebook is Json {
  null_is_none = false
  omits_defaults = true
}

// Testing the claims as they're written would compare every pair of notes at each reading.
pub Notebook is StandIn {
  fn stand_in(self) -> SavedNotebook { SavedNotebook { notes: @notes, sweeps: @sweeps } }

  fn from_stand_in(take saved: SavedNotebook) -> Notebook? {
    if saved.notes.size > max_notes { return none }
    var keys = Set<Int>()
    for note in saved.notes {
      if note.touches.is_empty() or not keys.add(note.key()) { return none }
    }

    if Set.of(saved.sweeps.map(sweep => sweep.key())).size < saved.sweeps.size { return none }
    Notebook { notes: saved.notes, sweeps: saved.sweeps }
  }
}
