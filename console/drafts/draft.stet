// A draft proposes how long each window shows each plane, for a staggered schedule. search.stet
// finds one, and shorten.stet dims it. Neither is proved, since the schedule checks every draft.

import ../planes { Depth }
import ../wheel { Ticks }
import ./slot { Slot }

// `slots` has a slot for each of the wheel's windows.
pub data Draft { depth: Depth, unit: Ticks, slots: List<Slot> }
