import ./family { family }
import ./trial { written }

// Cherry is ticklish at C2, D2 and D3, and Mango at D2, E2, E3 and F2.
const pip = family[0]

fn paint_all(edit visit: Visit, tuft: Int, names: Str) {
  for patch in skin.patches_named(names) { visit.paint(tuft, patch, :ticklish) }
}

fn map_pip(edit visit: Visit) {
  paint_all(edit visit, 0, "C2 D2 D3")
  paint_all(edit visit, 1, "D2 E2 E3 F2")
  expect visit.check_map(pip, 1) is none
  expect visit.next_unmapped(pip) == 0 and visit.phase(pip) == :mapping
  expect visit.check_map(pip, 0) is none
}

fn grant_pip(edit visit: Visit) {
  expect visit.try_wish(pip, written(feathers: "F2"))
  expect visit.phase(pip) == :wishing
  expect visit.try_wish(pip, written(feathers: "C2 F2"))
}

test "a visit with no mistakes earns three stars" {
  var visit = Visit {}
  map_pip(edit visit)
  expect visit.best_stars == 0
  grant_pip(edit visit)
  expect visit.phase(pip) == :finished and visit.best_stars == 3
}

test "wishes wait for the maps" {
  var visit = Visit {}
  expect not visit.try_wish(pip, written(feathers: "F2"))
  expect visit == Visit {}
}

test "a wrong map and a missed wish each cost a star" {
  var visit = Visit {}
  paint_all(edit visit, 0, "C2 D2")
  expect visit.check_map(pip, 0) == written(feathers: "D3")
  expect visit.stars() == 2
  map_pip(edit visit)
  expect not visit.try_wish(pip, written(feathers: "D2"))
  grant_pip(edit visit)
  expect visit.best_stars == 1
}

test "starting over wipes the maps, and a worse visit doesn't lose the best stars" {
  var visit = Visit {}
  map_pip(edit visit)
  grant_pip(edit visit)
  visit.start_over()
  expect visit == Visit { best_stars: 3 }
  _ = visit.check_map(pip, 0)
  map_pip(edit visit)
  grant_pip(edit visit)
  expect visit.stars() == 2 and visit.best_stars == 3
}

test "a refused check of Gran's fifth tuft leaves the other four maps alone" {
  gran = family[5]
  var visit = Visit {}
  for tuft in 0..5 { visit.paint(tuft, Patch(tuft), :ticklish) }
  before = copy visit
  expect visit.check_map(gran, 4) is not none
  expect visit == Visit { ..before, had_wrong_map: true }
}

test "notes last until the last map is confirmed, and begin again after starting over" {
  var visit = Visit {}
  trial = written(feathers: "C2")
  visit.note(pip, trial)
  paint_all(edit visit, 0, "C2 D2 D3")
  expect visit.check_map(pip, 0) is none and visit.notebook.notes == [trial]
  paint_all(edit visit, 1, "D2 E2 E3 F2")
  expect visit.check_map(pip, 1) is none and visit.notebook == Notebook()
  visit.note(pip, trial)
  grant_pip(edit visit)
  visit.note(pip, trial)
  expect visit.notebook == Notebook()
  visit.start_over()
  visit.note(pip, trial)
  expect visit.notebook.notes == [trial]
}
