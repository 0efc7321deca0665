// Putting touches on the arm, dragging them and taking them off, and remembering what was tried.
import ./skin { Patch }
import ./trial { Tool, Touch, Trial }

// A touch that's being held. Letting go takes it off if the press was only a tap on it.
data Grip { touch: Touch, is_tap: Bool }

// The experiment in hand: one tool is tried on patch after patch, while the other touches stay put.
pub data Sweep { fixed: Trial = Trial(), tool: Tool = :feather }

pub type Bench {
  pub readonly trial: Trial = Trial(),
  pub readonly sweep: Sweep = Sweep {},
  grip: Grip? = none,
  tried: Set<List<Touch>> = Set(),
}

pub fn Bench.new() -> Bench { Bench {} }

pub fn Bench.held_patch(self) -> Patch? { @grip.map(grip => grip.touch.patch) }

// Takes hold of the touch on this patch, or else puts a new one there. Returns false if the arm
// has no room for it.
pub fn Bench.press(edit self, patch: Patch, tool: Tool) -> Bool {
  if @trial.touch_on(patch) is some(touch) {
    @grip = Grip { touch, is_tap: true }
    return true
  }

  if @trial.is_full() { return false }
  @put_down(Touch { tool, patch })
  true
}

// A touch stays where it is when it's dragged over another.
pub fn Bench.drag_to(edit self, patch: Patch) {
  grip = @grip else return
  if @trial.touch_on(patch) is not none { return }
  @trial = @trial.without(grip.touch.patch)
  @put_down(Touch { ..grip.touch, patch })
}

pub fn Bench.release(edit self) {
  grip = @grip.take() else return
  if not grip.is_tap { return }
  @trial = @trial.without(grip.touch.patch)
  @sweep = Sweep { fixed: @trial, tool: grip.touch.tool }
  @tried.add(in_order(@trial))
}

// Ends a gesture that was interrupted, and leaves the touch where it is.
pub fn Bench.cancel(edit self) { @grip = none }

// Replaces all that's on the arm. The sweep goes on with the last touch, or on a bare arm with
// this tool.
pub fn Bench.lay_out(edit self, trial: Trial, tool: Tool) {
  @trial = trial
  @sweep = if trial.touches.last() is some(last) {
    Sweep { fixed: trial.without(last.patch), tool: last.tool }
  } else {
    Sweep { tool }
  }

  @grip = none
  @tried.add(in_order(trial))
}

// The patches where the sweep's tool has been, with just these other touches, and the trial that
// it made at each.
pub fn Bench.swept(self) -> List<(Patch, Trial)> {
  skin.patches
    .filter(patch => @sweep.fixed.touch_on(patch) is none)
    .map(patch => (patch, @sweep.fixed.plus(Touch { tool: @sweep.tool, patch })))
    .filter(((_, trial)) => @tried.has(in_order(trial)))
}

fn Bench.put_down(edit self, touch: Touch) {
  @sweep = Sweep { fixed: @trial, tool: touch.tool }
  @trial = @trial.plus(touch)
  @grip = Grip { touch, is_tap: false }
  @tried.add(in_order(@trial))
}

// The same touches are the same trial, whichever was put down first.
fn in_order(trial: Trial) -> List<Touch> { trial.touches.sorted_by(touch => touch.patch) }
