// A trial is what's on the arm at one time.
import ./skin { Patch }

pub const max_touches = 3

// A feather can rest on its patch, or stroke it in either direction.
pub table Tool | label: Str           | noun: Str {
  feather      | "Feather"            | "a feather"
  stroke_out   | "Stroke to hand"     | "a stroke to the hand"
  stroke_in    | "Stroke to shoulder" | "a stroke to the shoulder"
  ice          | "Ice cube"           | "an ice cube"
}

pub data Touch { tool: Tool, patch: Patch }

// Every Trial is legal: it has at most three touches, and no two of them share a patch.
pub type Trial { pub readonly touches: List<Touch> }
  claim @touches.size <= 3
  claim every later in 0..@touches.size {
    every earlier in 0..later { @touches[earlier].patch != @touches[later].patch }
  }

pub fn Trial.new() -> Trial { Trial { touches: [] } }

pub fn Trial.is_full(self) -> Bool { @touches.size == max_touches }

pub fn Trial.touch_on(self, patch: Patch) -> Touch? {
  @touches.first_where(touch => touch.patch == patch)
}

// The trial with one more touch, or the same trial if there's no room for that touch.
pub fn Trial.plus(take self, touch: Touch) -> Trial {
  spec before = old @touches
  spec has_room = before.size < 3 and every other in before { other.patch != touch.patch }
  claim result.touches == if has_room { before + [touch] } else { before }

  if @is_full() or @touch_on(touch.patch) is not none { return self }
  Trial { touches: @touches + [touch] }
}

pub fn Trial.without(self, patch: Patch) -> Trial {
  claim result.touches == @touches.filter(touch => touch.patch != patch)

  Trial { touches: @touches.filter(touch => touch.patch != patch) }
}

// Every choice of these touches, kept in their order. Among those of one size, the earliest lead.
pub fn Trial.parts(self) -> List<Trial> {
  claim result.has(self)
  claim every part in result {
    part.touches == @touches.filter(touch => part.touches.has(touch))
  }

  match @touches {
    [a, b, c] => [Trial(), alone(a), alone(b), alone(c), pair(a, b), pair(a, c), pair(b, c), self]
    [a, b] => [Trial(), alone(a), alone(b), self]
    else => [Trial(), self]
  }
}

pub proof fn no_choice_is_left_out(whole: Trial, chosen: Trial) {
  require chosen.touches.all(touch => whole.touches.has(touch))
  claim any part in whole.parts() { is_permutation(part.touches, chosen.touches) }

  kept = whole.touches.filter(touch => chosen.touches.has(touch))
  prove is_permutation(kept, chosen.touches)
  prove any part in whole.parts() { part.touches == kept }
}

fn alone(touch: Touch) -> Trial { Trial { touches: [touch] } }

fn pair(first: Touch, second: Touch) -> Trial {
  proved require first.patch != second.patch

  Trial { touches: [first, second] }
}

// Makes a trial from patches' names that are written in the source, as in `feathers: "C2 D2"`.
pub fn written(
  feathers: Str = "",
  strokes_out: Str = "",
  strokes_in: Str = "",
  ice: Str = "",
) -> Trial {
  var trial = Trial()
  for (tool, names) in [
    (Tool.feather, feathers),
    (Tool.stroke_out, strokes_out),
    (Tool.stroke_in, strokes_in),
    (Tool.ice, ice),
  ] {
    for patch in skin.patches_named(names) { trial = trial.plus(Touch { tool, patch }) }
  }

  trial
}
