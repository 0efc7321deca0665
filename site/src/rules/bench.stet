// Putting touches on the arm, dragging them and taking them off.
import json { Json }
import ./skin { Patch }
import ./trial { Tool, Touch, Trial }

// A touch that's being held. Letting go takes it off if the press was only a tap on it.
data Grip { touch: Touch, is_tap: Bool }

// The experiment in hand: one tool is tried on patch after patch, while the other touches stay put.
// There's always room for that tool.
pub data Sweep { fixed: Trial = Trial(), tool: Tool = :feather } where fixed.touches.size < 3

pub Sweep is Json

// A number that stands for this sweep, whatever order its other touches were put down in.
pub fn Sweep.key(self) -> Int { @fixed.key() * Tool.all.size + Int(@tool) }

pub proof fn keys_tell_sweeps_apart(first: Sweep, second: Sweep) {
  claim (first.key() == second.key())
    == (first.tool == second.tool and is_permutation(first.fixed.touches, second.fixed.touches))

  trial.keys_tell_trials_apart(first.fixed, second.fixed)
}

// All the ways to change what's on the arm.
pub type Move =
  | press(patch: Patch, tool: Tool)
  | drag_to(patch: Patch)
  | release
  | lay_out(trial: Trial, tool: Tool)
  | take_up(sweep: Sweep)

// A trial that has just come onto the arm, with its sweep if a touch was put down or dragged.
pub data Arrival { trial: Trial, sweep: Sweep? = none }

pub type Bench {
  pub readonly trial: Trial = Trial(),
  pub readonly sweep: Sweep = Sweep {},
  grip: Grip? = none,
}
  // A touch that's held is on the arm.
  claim if @grip is some(grip) { @trial.touches.has(grip.touch) }
  // No trial comes onto the arm without `make` telling of it.
  claim every pub method except [make] { @trial == old @trial }

pub fn Bench.new() -> Bench {
  claim result.trial.touches.is_empty()

  Bench {}
}

pub fn Bench.held_patch(self) -> Patch? { @grip.map(grip => grip.touch.patch) }

// A full arm can only be pressed on one of its touches.
pub fn Bench.can_press(self, patch: Patch) -> Bool {
  claim result == (@trial.touches.size < 3 or any touch in @trial.touches { touch.patch == patch })

  not @trial.is_full() or @trial.touch_on(patch) is not none
}

// Makes a move, and returns what it has brought onto the arm. A trial that's laid out or taken up
// counts even if it was there already.
pub fn Bench.make(edit self, move: Move) -> Arrival? {
  spec is_laid_out = move is :lay_out(_, _) | :take_up(_)
  claim (result is not none)
    == (not @trial.touches.is_empty() and (is_laid_out or @trial != old @trial))
  claim if result is some(arrival) {
    arrival.trial == @trial
      and arrival.sweep == if move is :press(_, _) | :drag_to(_) { some(@sweep) } else { none }
  }

  // A press on a full arm brings nothing, so a touch that's refused is never taken for a trial.
  claim if move is :press(_, _) and old @trial.touches.size == 3 { result is none }

  before = copy @trial
  match move {
    :press(patch, tool) => @press(patch, tool)
    :drag_to(patch) => @drag_to(patch)
    :release => @release()
    :lay_out(trial, tool) => @lay_out(trial, tool)
    :take_up(sweep) => @take_up(sweep)
  }

  if @trial.touches.is_empty() { return none }
  match move {
    :lay_out(_, _) | :take_up(_) => Arrival { trial: @trial }
    _ if @trial == before => none
    :press(_, _) | :drag_to(_) => Arrival { trial: @trial, sweep: @sweep }
    :release => Arrival { trial: @trial }
  }
}

// Takes hold of the touch on this patch, or else puts a new one there if the arm has room for it.
fn Bench.press(edit self, patch: Patch, tool: Tool) {
  spec before = old @trial.touches
  spec is_taken = any touch in before { touch.patch == patch }
  spec is_allowed = is_taken or before.size < 3
  claim @trial.touches
    == if is_allowed and not is_taken { before + [Touch { tool, patch }] } else { before }
  claim if is_allowed { @held_patch() == patch } else { identical(self, old self) }
  claim if is_allowed and @grip is some(held) { held.is_tap == is_taken }

  if @trial.touch_on(patch) is some(touch) {
    @grip = Grip { touch, is_tap: true }
  } else if @can_press(patch) {
    @put_down(Touch { tool, patch }, @trial)
  }
}

// A touch stays where it is when it's dragged over another.
fn Bench.drag_to(edit self, patch: Patch) {
  spec before = old @trial.touches
  spec is_free = every touch in before { touch.patch != patch }
  claim if is_free and old @grip is some(held) {
    @trial.touches
        == before.filter(touch => touch.patch != held.touch.patch) + [Touch { ..held.touch, patch }]
      and @grip == Grip { touch: Touch { ..held.touch, patch }, is_tap: false }
  } else {
    identical(self, old self)
  }

  grip = @grip else return
  if @trial.touch_on(patch) is not none { return }
  @put_down(Touch { ..grip.touch, patch }, @trial.without(grip.touch.patch))
}

fn Bench.release(edit self) {
  spec before = old @trial.touches
  claim @grip is none
  claim if old @grip is some(held) and held.is_tap {
    @trial.touches == before.filter(touch => touch.patch != held.touch.patch)
  } else {
    @trial.touches == before
  }

  grip = @grip.take() else return
  if not grip.is_tap { return }
  @trial = @trial.without(grip.touch.patch)
  @sweep = Sweep { fixed: @trial, tool: grip.touch.tool }
}

// Ends a gesture that was interrupted, and leaves the touch where it is.
pub fn Bench.cancel(edit self) {
  claim @grip is none and @trial == old @trial

  @grip = none
}

// Replaces all that's on the arm. The sweep goes on with the last touch, or on a bare arm with
// this tool.
fn Bench.lay_out(edit self, trial: Trial, tool: Tool) {
  claim @trial == trial and @grip is none

  @trial = trial
  @sweep = if trial.touches.last() is some(last) {
    Sweep { fixed: trial.without(last.patch), tool: last.tool }
  } else {
    Sweep { tool }
  }

  @grip = none
}

// Leaves just the sweep's other touches on the arm, so that a press with its tool carries it on.
fn Bench.take_up(edit self, sweep: Sweep) {
  claim @trial == sweep.fixed and @sweep == sweep and @grip is none

  self = Bench { trial: sweep.fixed, sweep }
}

fn Bench.put_down(edit self, touch: Touch, take others: Trial) {
  proved require others.touches.size < 3 and others.touch_on(touch.patch) is none

  @sweep = Sweep { fixed: others, tool: touch.tool }
  @trial = others.plus(touch)
  @grip = Grip { touch, is_tap: false }
}
