// A trial is what's on the arm at one time.
import ./skin { Patch }

pub const max_touches = 3

// A feather can rest on its patch, or stroke it in either direction.
pub table Tool | label: Str           | noun: Str                  | saved_as: Str {
  feather      | "Feather"            | "a feather"                | "f"
  stroke_out   | "Stroke to hand"     | "a stroke to the hand"     | "h"
  stroke_in    | "Stroke to shoulder" | "a stroke to the shoulder" | "s"
  ice          | "Ice cube"           | "an ice cube"              | "i"
}

pub data Touch { tool: Tool, patch: Patch }

// Each touch has a number of its own, which is its place in `all_touches`.
fn Touch.number(self) -> Int { Int(@tool) * skin.patch_count + @patch }

const all_touches: List<Touch> =
  Tool.all.flat_map(tool => skin.patches.map(patch => Touch { tool, patch }))

const touch_names: List<Text> =
  all_touches.map(touch => "{touch.tool.saved_as}{skin.name_of(touch.patch)}")

const touches_by_name = Map.of(all_touches, touch => (touch_names[touch.number()], touch))

// Every Trial is legal: it has at most three touches, and no two of them share a patch.
pub type Trial { pub readonly touches: List<Touch> }
  claim @touches.size <= 3
  claim every later in 0..@touches.size {
    every earlier in 0..later { @touches[earlier].patch != @touches[later].patch }
  }

pub fn Trial.new() -> Trial { Trial { touches: [] } }

pub fn Trial.is_full(self) -> Bool { @touches.size == max_touches }

pub fn Trial.touch_on(self, patch: Patch) -> Touch? {
  @touches.first_where(touch => touch.patch == patch)
}

// The trial with one more touch, or the same trial if there's no room for that touch.
pub fn Trial.plus(take self, touch: Touch) -> Trial {
  spec before = old @touches
  spec has_room = before.size < 3 and every other in before { other.patch != touch.patch }
  claim result.touches == if has_room { before + [touch] } else { before }

  if @is_full() or @touch_on(touch.patch) is not none { return self }
  Trial { touches: @touches + [touch] }
}

pub fn Trial.without(self, patch: Patch) -> Trial {
  claim result.touches == @touches.filter(touch => touch.patch != patch)

  Trial { touches: @touches.filter(touch => touch.patch != patch) }
}

// A number that stands for these touches, whichever was put down first.
pub fn Trial.key(self) -> Int {
  match @touches {
    [a, b, c] => key_of(a.number() + 1, b.number() + 1, c.number() + 1)
    [a, b] => key_of(a.number() + 1, b.number() + 1, 0)
    [a] => key_of(a.number() + 1, 0, 0)
    else => 0
  }
}

// The three numbers are put in order, as digits in base 256.
fn key_of(a: Int, b: Int, c: Int) -> Int {
  (low, high) = (min(a, min(b, c)), max(a, max(b, c)))
  (low * 256 + (a + b + c - low - high)) * 256 + high
}

pub proof fn keys_tell_trials_apart(first: Trial, second: Trial) {
  claim (first.key() == second.key()) == is_permutation(first.touches, second.touches)

  prove every touch in first.touches { key_holds(first.key(), touch) } by {
    key_holds_just_its_touches(first, touch)
  }

  prove every touch in second.touches { key_holds(second.key(), touch) }

  prove every touch in first.touches { key_holds(second.key(), touch) == second.touches.has(touch) }

  prove every touch in second.touches { key_holds(first.key(), touch) == first.touches.has(touch) }
}

// Each touch is one of the key's three digits.
spec fn key_holds(key: Int, touch: Touch) -> Bool {
  opaque
  key / 65536 == touch.number() + 1
    or key / 256 % 256 == touch.number() + 1
    or key % 256 == touch.number() + 1
}

proof fn key_holds_just_its_touches(trial: Trial, touch: Touch) {
  claim key_holds(trial.key(), touch) == trial.touches.has(touch)
}

// Every choice of these touches, kept in their order. Among those of one size, the earliest lead.
pub fn Trial.parts(self) -> List<Trial> {
  claim result.has(self)
  claim every part in result {
    part.touches == @touches.filter(touch => part.touches.has(touch))
  }

  match @touches {
    [a, b, c] => [Trial(), alone(a), alone(b), alone(c), pair(a, b), pair(a, c), pair(b, c), self]
    [a, b] => [Trial(), alone(a), alone(b), self]
    else => [Trial(), self]
  }
}

pub proof fn no_choice_is_left_out(whole: Trial, chosen: Trial) {
  require chosen.touches.all(touch => whole.touches.has(touch))
  claim any part in whole.parts() { is_permutation(part.touches, chosen.touches) }

  kept = whole.touches.filter(touch => chosen.touches.has(touch))
  prove is_permutation(kept, chosen.touches)
  prove any part in whole.parts() { part.touches == kept }
}

fn alone(touch: Touch) -> Trial { Trial { touches: [touch] } }

fn pair(first: Touch, second: Touch) -> Trial {
  proved require first.patch != second.patch

  Trial { touches: [first, second] }
}

// Makes a trial from patches' names that are written in the source, as in `feathers: "C2 D2"`.
pub fn written(
  feathers: Str = "",
  strokes_out: Str = "",
  strokes_in: Str = "",
  ice: Str = "",
) -> Trial {
  var trial = Trial()
  for (tool, names) in [
    (Tool.feather, feathers),
    (Tool.stroke_out, strokes_out),
    (Tool.stroke_in, strokes_in),
    (Tool.ice, ice),
  ] {
    for patch in skin.patches_named(names) { trial = trial.plus(Touch { tool, patch }) }
  }

  trial
}

// A save has thousands of trials, so each is a short text, such as "fC2 iD3".
pub Trial is Shown, FromText {
  fn text(self) -> Text { @touches.map(touch => touch_names[touch.number()]).join(" ") }

  fn read(text: Str) -> Trial? {
    var trial = Trial()
    for name in text.words() {
      touch = try touches_by_name.get(name)
      if trial.is_full() or trial.touch_on(touch.patch) is not none { return none }
      trial = trial.plus(touch)
    }

    trial
  }
}
