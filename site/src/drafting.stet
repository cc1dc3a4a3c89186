// Preparing tonight's decision at the desk: the draft of a new rule, and the rules to repeal.
import ./catching_up { catch_up }
import ./game
import ./rules { Clause, Rule }
import ./saved_desk
import ./saves { Papers }

live papers = saved_desk.papers.on_evening_after(game.decisions)

// Until the head teacher changes it, the draft bans exactly what was last done to the newt.
pub live draft = @papers.draft else Rule.against(game.year.last_offense())
pub live repeals = @papers.repeals
pub live duplicate = game.today.rulebook.duplicate_of(@draft, @repeals)

pub fn change_draft(change: fn(Rule) -> Rule) {
  change_papers(it => Papers { ..it, draft: change(@draft) })
}

pub fn repeal(number: Int) {
  change_papers(it => Papers { ..it, repeals: repeals_with(number) })
}

pub fn keep(number: Int) {
  change_papers(it => Papers { ..it, repeals: it.repeals.filter(other => other != number) })
}

// To amend a rule is to repeal it, and write another that starts from its words.
pub fn amend(clause: Clause) {
  change_papers(it => Papers { ..it, draft: clause.rule, repeals: repeals_with(clause.number) })
}

// The change is worked out after catching up, so it adds to what another tab has put on the desk.
fn change_papers(change: fn(Papers) -> Papers) {
  if catch_up() is :moved_on { return }
  saved_desk.put(change(@papers))
}

fn repeals_with(number: Int) -> List<Int> {
  if @repeals.has(number) { @repeals } else { (@repeals + [number]).sorted() }
}
