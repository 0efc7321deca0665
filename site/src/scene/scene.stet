// All that the picture shows at one moment.
import ../rules/monster { Look, Pattern }
import ../rules/nerve { Field }
import ../rules/skin { Patch }
import ../rules/trial { Touch }

pub data Scene {
  look: Look,
  standing: Pattern,
  touches: List<Touch>,
  held: Patch?,
  cursor: Patch?,
  is_hovering: Bool,
  wished: Pattern?,
  markings: Markings,
  signals: List<Signal>,
  is_cheering: Bool,
}

// What's drawn on the skin: one tuft's map while it's being painted, and later all of the maps.
pub type Markings = study(Study) | atlas(List<Field>)

// The tuft that's being mapped. Each mark says whether it stood up for a touch on that patch.
pub data Study { tuft: Int, map: Field, marks: List<(Patch, Bool)>, doubts: List<Patch> }

// A touch on a patch that's reaching a tuft.
pub data Signal { patch: Patch, tuft: Int, is_exciting: Bool }
