// The game in progress. Only the head teacher's decisions and desk are saved, and the days are
// worked out from the decisions, so no saved text can make the page show a day that breaks the
// rules.
import json
import storage
import widgets/toasts
import ./rules { Clause, Rule }
import ./saves { Papers, Saved }
import ./term { Decision, Term }

const night_length = 1200ms

live saved = storage.slot("term", Saved {}, on.outside_change: pass_night.stop())
live desk = storage.slot("desk", Papers {}, on.outside_change: @unsaved_papers = none)

// What's on the desk while the browser won't save it.
var unsaved_papers: Papers? = none

// A decision is saved as soon as it's made, but the day that it leads to isn't shown until morning.
var before_tonight: List<Decision> = []
live decisions = if pass_night.running { @before_tonight } else { @saved.value.decisions }

pub live term = Term.replay(@decisions)
pub live today = @term.today()

live papers = (@unsaved_papers else @desk.value).on_evening_after(@decisions)

// Until the head teacher changes it, the draft bans exactly what was last done to the newt.
pub live draft = @papers.draft else Rule.against(@term.last_offense())
pub live repeals = @papers.repeals
pub live duplicate = @today.rulebook.duplicate_of(@draft, @repeals)

fn put_on_desk(changed: Papers) {
  is_saved = save_papers(changed)
  @desk.read_again()
  @unsaved_papers = if is_saved { none } else { changed }
}

fn save_papers(changed: Papers) -> Bool {
  // This can't touch the saved term. The prover doesn't know a slot's key, so the second claim
  // allows only a plain Storage.set here, and rules out writing through any slot.
  claim before Storage.set(_, key, _) { key == "desk" }
  claim never uses Storage.set except [Storage.set]

  Storage.set(:local, "desk", json.encode(changed))
}

task warn_of_unsaved_papers {
  // The term's slot says the same when it can't save.
  run while @unsaved_papers is not none and not @saved.has_failed

  await warn("Your changes couldn't be saved on this device.")
}

// The warning stays until it's dismissed, or its caller is stopped.
fn warn(text: Str) { _ = await toasts.show_with_button(text, "Noted", kind: :warning, duration: 0s) }

pub fn set_draft(rule: Rule) { put_on_desk(Papers { ..@papers, draft: rule }) }

pub fn repeal(number: Int) {
  if @repeals.has(number) { return }
  put_on_desk(Papers { ..@papers, repeals: (@repeals + [number]).sorted() })
}

pub fn keep(number: Int) {
  put_on_desk(Papers { ..@papers, repeals: @repeals.filter(other => other != number) })
}

// To amend a rule is to repeal it, and write another that starts from its words.
pub fn amend(clause: Clause) {
  repeal(clause.number)
  set_draft(clause.rule)
}

pub action pass_night(rule: Rule?) {
  skip if running

  seen = copy @saved.value.decisions
  @before_tonight = seen
  decision = Decision { rule, repeals: @repeals }
  @saved.change(it => it.record(seen, decision))
  await sleep(night_length)
}

pub fn start_again() {
  pass_night.stop()
  @saved.set(Saved {})
  put_on_desk(Papers {})
}
