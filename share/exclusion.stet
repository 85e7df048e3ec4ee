// What the office has ruled doesn't count in one statement. Its applicant may see all of this.
import json { Json }

// `struck` has the names of kinds, which stay there whether or not they're still ticked.
// `ruling_count` includes undoings, so no later view of a statement is like an earlier one.
pub data Exclusion { struck: List<Text> = [], is_set_aside: Bool = false, ruling_count: Int = 0 }

pub Exclusion is Json

// The ticks that count.
pub fn Exclusion.remaining(self, ticks: [Text]) -> List<Text> {
  ticks.filter(kind => not @is_set_aside and not @struck.has(kind))
}
