// The game in progress. Only the head teacher's decisions are saved, and the days are worked out
// from them, so no saved text can make the page show a day that breaks the rules.
import json { Json }
import storage
import ./term { Decision, Term, last_day }

data Saved is Json { decisions: List<Decision> = [] } where decisions.size <= last_day

const night_length = 1200ms

live saved = storage.slot("term", Saved {}, on.outside_change: pass_night.stop())

pub live term = Term.replay(@saved.value.decisions)
pub live today = @term.today()

pub action pass_night(decision: Decision) {
  skip if running

  evening = @today.number
  await sleep(night_length)

  // If another tab has got here first, its decision stands.
  @saved.change(it => {
    if it.decisions.size == evening and evening < last_day { it.decisions.push(decision) }
  })
}
