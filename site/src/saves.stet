// What the browser keeps of a game, and how it may change.
import json { Json }
import ./term { Decision, last_day }

pub data Saved is Json { decisions: List<Decision> = [] } where decisions.size <= last_day

// Adds a decision that the head teacher made after seeing the days that `seen` led to. If another
// tab has changed the term since then, that tab's work stands.
pub fn Saved.record(edit self, seen: [Decision], decision: Decision) {
  // Nothing that was saved is lost or changed, and there's one decision to an evening.
  claim @decisions == old @decisions or @decisions == old @decisions + [decision]

  // Nobody decides about a term that they haven't seen, where "Rule 1" may be another rule.
  claim if @decisions != old @decisions { @decisions == seen + [decision] }

  // Nobody who has seen the term as it stands is ignored, until it's over.
  claim if old @decisions == seen and seen.size < last_day { @decisions == seen + [decision] }

  if @decisions == seen and seen.size < last_day { @decisions.push(decision) }
}
