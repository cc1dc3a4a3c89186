// The game in progress. Only the head teacher's decisions are saved, and the days are worked out
// from them, so no saved text can make the page show a day that breaks the rules.
import storage
import ./rules { Clause, Rule }
import ./saves { Saved }
import ./term { Decision, Term }

const night_length = 1200ms

live saved = storage.slot("term", Saved {}, on.outside_change: abandon_evening())

// A decision is saved as soon as it's made, but the day that it leads to isn't shown until morning.
var before_tonight: List<Decision> = []
live decisions = if pass_night.running { @before_tonight } else { @saved.value.decisions }

pub live term = Term.replay(@decisions)
pub live today = @term.today()

// Until the head teacher changes it, the draft bans exactly what was last done to the newt.
var edited_draft: Rule? = none
pub live draft = @edited_draft else Rule.against(@term.last_offense())

// The numbers of the rules that will be repealed tonight.
pub var repeals: List<Int> = []

pub live duplicate = @today.rulebook.duplicate_of(@draft, @repeals)

pub fn set_draft(rule: Rule) { @edited_draft = rule }

pub fn repeal(number: Int) {
  if not @repeals.has(number) { @repeals.push(number) }
  @repeals.sort()
}

pub fn keep(number: Int) { @repeals.retain(other => other != number) }

// To amend a rule is to repeal it, and write another that starts from its words.
pub fn amend(clause: Clause) {
  repeal(clause.number)
  set_draft(clause.rule)
}

pub action pass_night(rule: Rule?) {
  skip if running

  seen = copy @saved.value.decisions
  @before_tonight = seen
  decision = Decision { rule, repeals: @repeals }
  @saved.change(it => it.record(seen, decision))
  await sleep(night_length)
  clear_desk()
}

pub fn start_again() {
  abandon_evening()
  @saved.set(Saved {})
}

fn clear_desk() {
  @edited_draft = none
  @repeals.clear()
}

fn abandon_evening() {
  pass_night.stop()
  clear_desk()
}
