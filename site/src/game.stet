// The game in progress. Only the head teacher's decisions and desk are saved, and the days are
// worked out from the decisions, so no saved text can make the page show a day that breaks the
// rules.
import storage
import ./rules { Clause, Rule }
import ./saves { Papers, Saved }
import ./term { Decision, Term }

const night_length = 1200ms

live saved = storage.slot("term", Saved {}, on.outside_change: pass_night.stop())
live desk = storage.slot("desk", Papers {})

// A decision is saved as soon as it's made, but the day that it leads to isn't shown until morning.
var before_tonight: List<Decision> = []
live decisions = if pass_night.running { @before_tonight } else { @saved.value.decisions }

pub live term = Term.replay(@decisions)
pub live today = @term.today()

live papers = @desk.value.on_evening_after(@decisions)

// Until the head teacher changes it, the draft bans exactly what was last done to the newt.
pub live draft = @papers.draft else Rule.against(@term.last_offense())
pub live repeals = @papers.repeals
pub live duplicate = @today.rulebook.duplicate_of(@draft, @repeals)

fn put_on_desk(changed: Papers) { @desk.set(changed) }

pub fn set_draft(rule: Rule) { put_on_desk(Papers { ..@papers, draft: rule }) }

pub fn repeal(number: Int) {
  if @repeals.has(number) { return }
  put_on_desk(Papers { ..@papers, repeals: (@repeals + [number]).sorted() })
}

pub fn keep(number: Int) {
  put_on_desk(Papers { ..@papers, repeals: @repeals.filter(other => other != number) })
}

// To amend a rule is to repeal it, and write another that starts from its words.
pub fn amend(clause: Clause) {
  repeal(clause.number)
  set_draft(clause.rule)
}

pub action pass_night(rule: Rule?) {
  skip if running

  seen = copy @saved.value.decisions
  @before_tonight = seen
  decision = Decision { rule, repeals: @repeals }
  @saved.change(it => it.record(seen, decision))
  await sleep(night_length)
}

pub fn start_again() {
  pass_night.stop()
  @saved.set(Saved {})
  put_on_desk(Papers {})
}
