// The game in progress. Only the head teacher's decisions and desk are saved, and the days are
// worked out from the decisions, so no saved text can make the page show a day that breaks the
// rules.
import json
import storage
import widgets/toasts
import ./rules { Clause, Rule }
import ./saves { Papers, Saved }
import ./terms { Term }
import ./year { Decision, Year }

const night_length = 1200ms

live saved =
  storage.slot("term", Saved {}, shows_notice: false, on.outside_change: pass_night.stop())

live desk = storage.slot("desk", Papers {}, on.outside_change: @unsaved_papers = none)

// What's on the desk while the browser won't save it.
var unsaved_papers: Papers? = none

// A decision is saved as soon as it's made, but the day that it leads to isn't shown until morning.
var before_tonight: List<Decision> = []
pub live decisions = if pass_night.running { @before_tonight } else { @saved.value.decisions }

pub live year = Year.replay(@decisions)
pub live today = @year.today()

pub live term = Term.of(@today.number)
pub live is_end_of_term = @today.number == @term.last_day()

// The handbook takes the desk's place at the end of a term, or when it's asked for. A choice
// between them isn't saved, and lasts for just the evening on which it's made.
var wants_handbook: Bool? = none
pub live shows_handbook = @wants_handbook else @is_end_of_term

pub fn open_handbook() { @wants_handbook = true }

pub fn open_desk() { @wants_handbook = false }

task forget_choice_of_handbook {
  restart on @decisions

  @wants_handbook = none
}

live papers = (@unsaved_papers else @desk.value).on_evening_after(@decisions)

// Until the head teacher changes it, the draft bans exactly what was last done to the newt.
pub live draft = @papers.draft else Rule.against(@year.last_offense())
pub live repeals = @papers.repeals
pub live duplicate = @today.rulebook.duplicate_of(@draft, @repeals)

type News = same_evening | moved_on

fn catch_up() -> News { catch_up_from(copy @saved.value.decisions) }

// A frozen tab doesn't hear what others save, so it has to look before it changes anything. If the
// term isn't the one that the player saw, this tells them, and the caller must do no more.
fn catch_up_from(seen: [Decision]) -> News {
  @saved.read_again()
  @desk.read_again()
  if @saved.value.decisions == seen { return :same_evening }

  toasts.show(
    "The term has moved on in another tab, so that wasn't done.",
    kind: :warning,
    duration: 10s,
  )
  :moved_on
}

fn put_on_desk(changed: Papers) {
  // Papers for an evening that isn't saved mustn't replace those for the one that is.
  is_saved = not @saved.has_failed and save_papers(changed)
  @desk.read_again()
  @unsaved_papers = if is_saved { none } else { changed }
}

fn save_papers(changed: Papers) -> Bool {
  // This can't touch the saved term. The prover doesn't know a slot's key, so the second claim
  // allows only a plain Storage.set here, and rules out writing through any slot.
  claim before Storage.set(_, key, _) { key == "desk" }
  claim never uses Storage.set except [Storage.set]

  Storage.set(:local, "desk", json.encode(changed))
}

task warn_of_unreadable_term {
  // A new term that the browser won't save is `found`, though the old text is still there.
  run while @saved.is_unreadable and @saved.found is none

  await warn("Your saved term couldn't be read, so this is a new one.")
}

// A night, Try again and Start again all change the decisions, so each one that isn't saved brings
// back a warning that was dismissed. A tile or a repeal doesn't.
task warn_of_unsaved_changes {
  run while @saved.has_failed or @unsaved_papers?.after == @saved.value.decisions
  restart on @saved.value.decisions

  await warn("Your changes couldn't be saved on this device.")
}

// The warning stays until it's dismissed, or its caller is stopped.
fn warn(text: Str) {
  _ = await toasts.show_with_button(text, "Noted", kind: :warning, duration: 0s)
}

pub fn change_draft(change: fn(Rule) -> Rule) {
  change_papers(it => Papers { ..it, draft: change(@draft) })
}

pub fn repeal(number: Int) { change_papers(it => Papers { ..it, repeals: repeals_with(number) }) }

pub fn keep(number: Int) {
  change_papers(it => Papers { ..it, repeals: it.repeals.filter(other => other != number) })
}

// To amend a rule is to repeal it, and write another that starts from its words.
pub fn amend(clause: Clause) {
  change_papers(it => Papers { ..it, draft: clause.rule, repeals: repeals_with(clause.number) })
}

// The change is worked out after catching up, so it adds to what another tab has put on the desk.
fn change_papers(change: fn(Papers) -> Papers) {
  if catch_up() is :moved_on { return }
  put_on_desk(change(@papers))
}

fn repeals_with(number: Int) -> List<Int> {
  if @repeals.has(number) { @repeals } else { (@repeals + [number]).sorted() }
}

pub action pass_night(rule: Rule?) {
  skip if running

  seen = copy @saved.value.decisions
  @before_tonight = seen

  // The repeals are the ones that were shown, whatever catching up finds on the desk.
  decision = Decision { rule, repeals: @repeals }
  if catch_up() is :moved_on { return }
  @saved.change(it => it.record(seen, decision))
  await sleep(night_length)
}

// `seen` is the year as it was when the player was asked. This tab may have heard of another since.
pub fn try_again(seen: [Decision], day: Int) {
  if catch_up_from(seen) is :moved_on { return }
  if @saved.change(it => it.go_back(seen, day)) is some(that_evening) { put_on_desk(that_evening) }
}

pub fn start_again() {
  pass_night.stop()
  @saved.set(Saved {})
  put_on_desk(Papers {})
}
