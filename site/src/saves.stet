// What the browser keeps of a game, and how it may change.
import json { Json }
import ./rules { Rule }
import ./terms { last_day }
import ./year { Decision }

pub data Saved is Json { decisions: List<Decision> = [] } where decisions.size <= last_day

// Adds a decision that the head teacher made after seeing the days that `seen` led to. If another
// tab has changed the term since then, that tab's work stands.
pub fn Saved.record(edit self, seen: [Decision], decision: Decision) {
  // Nothing that was saved is lost or changed, and there's one decision to an evening.
  claim @decisions == old @decisions or @decisions == old @decisions + [decision]

  // Nobody decides about a term that they haven't seen, where "Rule 1" may be another rule.
  claim if @decisions != old @decisions { @decisions == seen + [decision] }

  // Nobody who has seen the term as it stands is ignored, until it's over.
  claim if old @decisions == seen and seen.size < last_day { @decisions == seen + [decision] }

  if @decisions == seen and seen.size < last_day { @decisions.push(decision) }
}

// What's on the desk on the evening after some decisions. `draft` is none until it's been edited,
// and `repeals` has the numbers of the rules that will go tonight.
pub data Papers is Json { after: List<Decision> = [], draft: Rule? = none, repeals: List<Int> = [] }

pub fn Papers.on_evening_after(self, decisions: [Decision]) -> Papers {
  claim result.after == decisions

  // An evening's own papers are kept, and nothing is left over from another evening or term.
  claim if @after == decisions {
    result == self
  } else {
    result.draft is none and result.repeals.is_empty()
  }

  if @after == decisions { self } else { Papers { after: decisions } }
}
