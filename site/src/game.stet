// The state of the game, and the things that a player can do to it.
import ./remarks { Remark }
import ./rules/bench { Bench }
import ./rules/monster { pattern_from }
import ./rules/nerve { Taste, Zone }
import ./rules/skin { Patch }
import ./rules/trial { Tool, Trial }
import ./rules/visit { Visit }
import ./rules/visitors

pub live monster = visitors.monster_numbered(0)

pub var bench = Bench()
pub var tool = Tool.feather
pub var visit = Visit {}

// The tuft whose map is open in the notebook.
pub var chosen_tuft = 0

// What the monster has to say about the last thing that happened, if anything.
pub var remark: Remark? = none

pub live sketch = @visit.sketch(@chosen_tuft)

// Whether the chosen tuft stood up, at each patch that the sweep has been over.
pub live marks =
  @bench.swept().map(((patch, trial)) => { (patch, @monster.tufts[@chosen_tuft].rises(trial)) })

pub live standing = pattern_from(@monster.tufts, @bench.trial)

pub fn choose_tool(choice: Tool) { @tool = choice }

pub fn press(patch: Patch) {
  if not @bench.press(patch, @tool) {
    @remark = :no_room
  } else if @remark == :no_room {
    @remark = none
  }
}

pub fn drag_to(patch: Patch) { @bench.drag_to(patch) }

pub fn release() { @bench.release() }

pub fn cancel_press() { @bench.cancel() }

pub fn clear_arm() {
  @bench.lay_out(Trial(), @tool)
  @remark = none
}

pub fn choose_tuft(tuft: Int) {
  @chosen_tuft = tuft
  @remark = none
}

pub fn paint(patch: Patch, zone: Zone) { @visit.paint(@chosen_tuft, patch, zone) }

pub fn mark_taste(taste: Taste) { @visit.mark_taste(@chosen_tuft, taste) }

// If the map is wrong, the trial that shows so is put on the arm.
pub fn check_map() {
  tuft = @chosen_tuft
  if @visit.check_map(@monster, tuft) is some(evidence) {
    @bench.lay_out(evidence, @tool)
    @remark = :surprised(tuft, evidence)
  } else {
    @remark = :mapped(tuft)
  }
}

pub fn open_next_map() {
  if @visit.next_unmapped(@monster) is some(tuft) { choose_tuft(tuft) }
}
