// What the browser keeps of a game, and how it may change.
import json { Json }
import ./rules { Rule }
import ./terms { Term, last_day }
import ./year { Decision, Year, same_decisions_give_same_days }

pub data Saved is Json { decisions: List<Decision> = [] } where decisions.size <= last_day

// Adds a decision that the head teacher made after seeing the days that `seen` led to. If another
// tab has changed the year since then, that tab's work stands.
pub fn Saved.record(edit self, seen: [Decision], decision: Decision) {
  // Nothing that was saved is lost or changed, and there's one decision to an evening.
  claim @decisions == old @decisions or @decisions == old @decisions + [decision]

  // Nobody decides about a year that they haven't seen, where "Rule 1" may be another rule.
  claim if @decisions != old @decisions { @decisions == seen + [decision] }

  // Nobody who has seen the year as it stands is ignored, until it's over.
  claim if old @decisions == seen and seen.size < last_day { @decisions == seen + [decision] }

  if @decisions == seen and seen.size < last_day { @decisions.push(decision) }
}

// Nothing in a later term may change a finished one, so the way back ends at its last day.
pub fn can_go_back(today: Int, day: Int) -> Bool {
  claim if 0 <= today <= last_day {
    result == (0 <= day < today and every term: Term { not day < term.last_day() < today })
  }

  Term.of(today).day(0) <= day < today
}

// Makes an earlier day today again, and returns what was decided on its evening, for the desk. As
// in `record`, another tab's work since `seen` stands.
pub fn Saved.go_back(edit self, seen: [Decision], day: Int) -> Papers? {
  // Nobody loses days that they weren't asked about, and nobody else is refused.
  claim (result is not none) == (old @decisions == seen and can_go_back(seen.size, day))
  claim if result is none { @decisions == old @decisions }

  // The decisions that led to that day are all that's left, and the desk has the next one.
  claim if result is some(papers) {
    @decisions == seen[..day]
      and papers.after == @decisions
      and Decision { rule: papers.draft, repeals: papers.repeals } == seen[day]
  }

  // Every day that's left is as it was, and an earlier term loses none of its days.
  claim every number in 0..=@decisions.size {
    Year.replay(@decisions).days[number] == Year.replay(old @decisions).days[number]
  }

  claim every term: Term {
    if term.last_day() < old @decisions.size { term.last_day() <= @decisions.size }
  }

  if @decisions != seen or not can_go_back(seen.size, day) { return none }
  spec before = @decisions
  @decisions.truncate(day)
  prove every number in 0..=day {
    Year.replay(@decisions).days[number] == Year.replay(before).days[number]
  } by {
    same_decisions_give_same_days(@decisions, before, number)
  }

  Papers { after: @decisions, draft: seen[day].rule, repeals: seen[day].repeals }
}

// What's on the desk on the evening after some decisions. `draft` is none until it's been edited,
// and `repeals` has the numbers of the rules that will go tonight.
pub data Papers is Json { after: List<Decision> = [], draft: Rule? = none, repeals: List<Int> = [] }

pub fn Papers.on_evening_after(self, decisions: [Decision]) -> Papers {
  claim result.after == decisions

  // An evening's own papers are kept, and nothing is left over from another evening or year.
  claim if @after == decisions {
    result == self
  } else {
    result.draft is none and result.repeals.is_empty()
  }

  if @after == decisions { self } else { Papers { after: decisions } }
}
