import ./trial { written }

fn at(name: Str) -> Patch { skin.patches_named(name)[0] }

fn tap(edit bench: Bench, name: Str, tool: Tool = :feather) {
  bench.press(at(name), tool)
  bench.release()
}

fn drag(edit bench: Bench, path: Str, tool: Tool = :feather) {
  patches = skin.patches_named(path)
  bench.press(patches[0], tool)
  for patch in patches { bench.drag_to(patch) }
  bench.release()
}

test "one tap puts a touch down, and another takes it off, whatever tool is chosen" {
  var bench = Bench()
  tap(edit bench, "C2")
  expect bench.trial == written(feathers: "C2")
  tap(edit bench, "C2", tool: :ice)
  expect bench.trial == Trial()
}

test "a fourth touch is refused, and the drag that follows moves nothing" {
  var bench = Bench()
  for name in ["A1", "B1", "C1"] { tap(edit bench, name) }
  expect not bench.can_press(at("D1"))
  bench.press(at("D1"), :ice)
  bench.drag_to(at("E1"))
  expect bench.trial == written(feathers: "A1 B1 C1")
}

test "a dragged touch keeps its tool, hops over another, and can come back to its start" {
  var bench = Bench()
  tap(edit bench, "B1")
  tap(edit bench, "A1", tool: :ice)
  drag(edit bench, "A1 B1 C1")
  expect bench.trial == written(feathers: "B1", ice: "C1")
  drag(edit bench, "C1 D1 C1")
  expect bench.trial == written(feathers: "B1", ice: "C1")
}

test "an interrupted tap takes nothing off" {
  var bench = Bench()
  tap(edit bench, "C2")
  bench.press(at("C2"), :feather)
  bench.cancel()
  bench.release()
  expect bench.trial == written(feathers: "C2")
}

test "the sweep is that of the touch that was last moved, or of the tool on a bare arm" {
  var bench = Bench()
  drag(edit bench, "A1 B1 C1")
  expect bench.sweep == Sweep {}
  drag(edit bench, "A2 B2")
  expect bench.sweep == Sweep { fixed: written(feathers: "C1") }
  bench.lay_out(written(feathers: "C2", ice: "D1"), :feather)
  expect bench.sweep == Sweep { fixed: written(feathers: "C2"), tool: :ice }
  bench.lay_out(Trial(), :ice)
  expect bench.sweep == Sweep { tool: :ice }
}

test "a press carries on a sweep that was taken up" {
  var bench = Bench()
  sweep = Sweep { fixed: written(feathers: "C2", strokes_in: "D2"), tool: :ice }
  tap(edit bench, "A1")
  bench.take_up(sweep)
  tap(edit bench, "H4", tool: :ice)
  expect bench.sweep == sweep
    and bench.trial == written(feathers: "C2", strokes_in: "D2", ice: "H4")
}

test "a move tells of the trial that it brings, and a refused touch, a hold or a bare arm of none" {
  var bench = Bench()
  (pair, full) = (written(feathers: "A1 B1"), written(feathers: "A1 B1 C1"))
  for _ in 0..2 {
    expect bench.make(:lay_out(pair, :feather)) == Arrival { trial: pair }
  }

  swept = Arrival { trial: full, sweep: Sweep { fixed: pair } }
  expect bench.make(:press(at("C1"), :feather)) == swept
  expect bench.make(:drag_to(at("B1"))) is none and bench.make(:release) is none
  expect bench.make(:press(at("D2"), :feather)) is none
  expect bench.make(:press(at("C1"), :ice)) is none
  expect bench.make(:release) == Arrival { trial: pair }
  expect bench.make(:take_up(Sweep {})) is none and bench.trial == Trial()
}

// Few patches are used, so that the steps often meet.
type Near = Int where 0 <= it <= 4
type Step = press(Near, Tool) | drag_to(Near) | release | cancel | clear

test "a sweep's other touches are always on the arm" (steps: List<Step>) {
  var bench = Bench()
  for step in steps {
    match step {
      :press(patch, tool) => bench.press(patch, tool)
      :drag_to(patch) => bench.drag_to(patch)
      :release => bench.release()
      :cancel => bench.cancel()
      :clear => bench.lay_out(Trial(), :feather)
    }

    expect bench.sweep.fixed.touches.all(touch => bench.trial.touches.has(touch))
    if bench.held_patch() is some(patch) { expect bench.trial.touch_on(patch) is not none }
  }
}
