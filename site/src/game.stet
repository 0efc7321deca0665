// The state of the game, and the things that a player can do to it.
import ./rules/bench { Bench }
import ./rules/monster { pattern_from }
import ./rules/skin { Patch }
import ./rules/trial { Tool, Trial }
import ./rules/visitors

pub live monster = visitors.monster_numbered(0)

pub var bench = Bench()
pub var tool = Tool.feather

pub live standing = pattern_from(@monster.tufts, @bench.trial)

pub fn choose_tool(choice: Tool) { @tool = choice }

pub fn press(patch: Patch) { _ = @bench.press(patch, @tool) }

pub fn drag_to(patch: Patch) { @bench.drag_to(patch) }

pub fn release() { @bench.release() }

pub fn cancel_press() { @bench.cancel() }

pub fn clear_arm() { @bench.lay_out(Trial(), @tool) }
