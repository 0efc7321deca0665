// All that the picture shows at one moment.
import ../rules/monster { Look, Pattern }
import ../rules/skin { Patch }
import ../rules/trial { Touch }

pub data Scene { look: Look, standing: Pattern, touches: List<Touch>, held: Patch?, cursor: Patch? }
