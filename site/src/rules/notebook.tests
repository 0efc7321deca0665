import ./bench { Bench }
import ./skin
import ./trial { written }

fn noted(trials: [Trial]) -> Notebook {
  var notebook = Notebook()
  for trial in trials { notebook.note(trial) }
  notebook
}

test "the same touches in any order are one note, which becomes the latest, and a bare arm is none" {
  (pair, swapped, cold) =
    (written(feathers: "A1 B1"), written(feathers: "B1 A1"), written(feathers: "A1", ice: "B1"))
  expect noted([pair, cold, Trial(), swapped]).notes == [cold, swapped]
}

// Different trials, none of which is a feather alone.
fn fillers(count: Int) -> List<Trial> {
  var trials = List<Trial>()
  for warm in skin.patches {
    for cold in skin.patches {
      trials.push(Trial()
        .plus(Touch { tool: :ice, patch: cold })
        .plus(Touch { tool: :feather, patch: warm }))
    }
  }

  trials[..count]
}

test "only the latest 1,000 are kept, and trying one again takes nothing away" {
  trials = fillers(1001)
  var notebook = noted(trials[..1000])
  notebook.note(trials[0])
  expect notebook.notes == trials[1..1000] + [trials[0]]
  notebook.note(trials[1000])
  expect notebook.notes == trials[2..1000] + [trials[0], trials[1000]]
}

test "a notebook reads back as it was saved" (trials: List<Trial>) {
  expect json.decode<Notebook>(json.encode(noted(trials))) == noted(trials)
}

test "notes that play couldn't have made can't be read" {
  expect json.try_decode<Notebook>(json.fill(`{"notes":?}`, fillers(1000))) is not none
  notes = each(`[""]`, `["fA1 fB1","fB1 fA1"]`, `["fA1 iA1"]`, "null", json.encode(fillers(1001)))
  expect json.try_decode<Notebook>(`{"notes":` + notes + "}") is none
}

test "sweeps that play couldn't have made can't be read" {
  sweep = `{"fixed":"fA1 fB1","tool":"ice"}`
  expect json.try_decode<Notebook>(`{"sweeps":[` + sweep + "]}") is not none
  sweeps = each("{sweep},{sweep}", sweep.replace("fA1", "fA1 fC1"), sweep.replace("A1", "B1"))
  expect json.try_decode<Notebook>(`{"sweeps":[` + sweeps + "]}") is none
}

fn swept_names(notebook: Notebook, sweep: Sweep) -> Text {
  notebook.swept(sweep).map(((patch, _)) => skin.name_of(patch)).join(" ")
}

test "each sweep has its own patches, and a trial joins every sweep that it belongs to" {
  notebook = noted(["A1", "B1", "C1", "C1 A2", "B2 C1"].map(names => written(feathers: names)))
  expect swept_names(notebook, Sweep {}) == "A1 B1 C1"
  expect swept_names(notebook, Sweep { fixed: written(feathers: "C1") }) == "A2 B2"
  expect swept_names(notebook, Sweep { fixed: written(feathers: "A2") }) == "C1"
  expect swept_names(notebook, Sweep { tool: :ice }) == ""
}

test "a sweep is listed once, while it has two marks, however it came by them" {
  (pair, swapped) =
    (Sweep { fixed: written(feathers: "A1 B1") }, Sweep { fixed: written(feathers: "B1 A1") })
  var notebook = noted([written(feathers: "A1 B1 C1")])
  notebook.note_sweep(pair)
  expect notebook.listed_sweeps() == []
  notebook.note(written(feathers: "D1 B1 A1"))
  expect notebook.listed_sweeps() == [(pair, 2)]
  notebook.note_sweep(swapped)
  expect notebook.listed_sweeps() == [(swapped, 2)]
  expect json.decode<Notebook>(json.encode(notebook)) == notebook
  for trial in fillers(999) { notebook.note(trial) }
  expect notebook.listed_sweeps() == []
}

// Few patches are used, so that the sweeps often meet.
type Near = Int where 0 <= it <= 3

test "the list gives each sweep as many marks as it shows" (steps: List<(List<Near>, Bool)>) {
  var notebook = Notebook()
  for (patches, is_cold) in steps {
    var bench = Bench()
    for patch in patches {
      _ = bench.make(:press(patch, if is_cold and patch == 0 { :ice } else { :feather }))
      notebook.note(bench.trial)
      notebook.note_sweep(bench.sweep)
    }
  }

  expect notebook.listed_sweeps().all(((sweep, marks)) => notebook.swept(sweep).size == marks)
}
