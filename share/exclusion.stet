// What the office has ruled doesn't count in one statement. Its applicant may see all of this.
import json { Json }

// `struck` has the names of kinds, which stay there whether or not they're still ticked.
pub data Exclusion { struck: List<Text> = [], is_set_aside: Bool = false }

pub Exclusion is Json

// The ticks that count.
pub fn Exclusion.remaining(self, ticks: [Text]) -> List<Text> {
  ticks.filter(kind => not @is_set_aside and not @struck.has(kind))
}
