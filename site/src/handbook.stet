// The handbook: the inspector's verdict on each finished term, and every rule that those terms had.
import ./day { Day, deserves_star }
import ./lessons { timetable }
import ./rules { Clause }
import ./story
import ./year { Decision, Year, same_decisions_give_same_days }
import ./terms { Term, day_name }
import ./tricks { Trick }
import ./wording

pub data Inspection { key term: Term, totals: Tally }

pub data Contents { inspections: List<Inspection>, entries: List<Entry> }

pub fn contents(year: Year) -> Contents {
  // There's a verdict for each finished term, and none for a term that's under way.
  claim result.inspections.map(it => it.term) == year.finished_terms()
  claim every inspection in result.inspections { inspection.totals == tally(year, inspection.term) }

  // The rules, and what's said of them, are as at the last verdict.
  claim result.entries == entries(year.at_last_verdict())

  Contents {
    inspections: year.finished_terms().map(term => Inspection { term, totals: tally(year, term) }),
    entries: entries(year.at_last_verdict()),
  }
}

// `repealed_on` is the first day on which the rule was no longer in force.
pub data Entry { clause: Clause, occasion: Text, repealed_on: Int?, lessons_canceled: Int }

fn entries(year: Year) -> List<Entry> {
  // Every rule that was ever in force is listed, and no other.
  claim every day in year.days {
    every clause in day.rulebook.clauses { result.any(entry => entry.clause == clause) }
  }

  claim every entry in result { year.days.any(day => day.rulebook.clauses.has(entry.clause)) }

  // A rule is struck out if it's no longer in force, and only then.
  claim every entry in result { is_marked_truly(entry, year) }

  var found = List<Entry>()
  for number in 1..year.days.size {
    invariant every day in year.days[..number] { are_listed(day.rulebook.clauses, found) }

    eve = year.days[number - 1]
    clauses = year.days[number].rulebook.clauses
    for at, clause in clauses {
      invariant every day in year.days[..number] { are_listed(day.rulebook.clauses, found) }

      // The rules of this day that have been passed are listed too.
      invariant are_listed(clauses[..at], found)

      if eve.rulebook.clauses.has(clause) { continue }

      // A rule that's in force at the end has been in force all along.
      prove if year.today().rulebook.clauses.has(clause) {
        every later in number..year.days.size { year.days[later].rulebook.clauses.has(clause) }
      }

      found.push(Entry {
        clause,
        occasion: occasion(eve),
        repealed_on: year.days[number..].first_where(
          day => not day.rulebook.clauses.has(clause)
        )?.number,
        lessons_canceled: year.days.sum(day => day.canceled.count(it => it.blames(clause))),
      })
    }
  }

  found
}

spec fn are_listed(clauses: [Clause], found: [Entry]) -> Bool {
  every clause in clauses { found.any(entry => entry.clause == clause) }
}

spec fn is_marked_truly(entry: Entry, year: Year) -> Bool {
  (entry.repealed_on is none) == year.today().rulebook.clauses.has(entry.clause)
}

fn occasion(eve: Day) -> Text {
  if eve.steps().last() is some(last) { return "Written after {affair(last.trick)}." }

  dreads = story.dreads(eve.number + 1)
  if dreads.is_empty() { return "Written after a quiet day, on a feeling." }
  "Written in dread of {dreads.join(" and ")}."
}

// An incident is remembered by the trick that finished it.
table affair(trick: Trick) -> Str {
  :bounce_off_mirror => "the Unpleasantness with the Mirror"
  :serve_pumpkin     => "the Affair of the Pumpkin"
  :measure_newt      => "the Measuring Scandal"
  :unmask_newt       => "the Teapot Conspiracy"
  :overdo_undo       => "the Excessive Apology"
  else               => "a Perfectly Ordinary Enlargement"
}

pub fn Entry.history(self) -> Text {
  var text = copy @occasion
  if @lessons_canceled > 0 {
    text += " Blamed for {@lessons_canceled.with_noun("lost lesson", "lost lessons")}."
  }

  if @repealed_on is some(day) { text += " Repealed from {day_name(day)}." }
  text
}

// The day before term doesn't count toward the lessons.
pub data Tally {
  stars: Int,
  quiet_days: Int,
  lessons_held: Int,
  lessons_canceled: Int,
  growths: Int,
}

fn tally(year: Year, term: Term) -> Tally {
  claim result.stars == year.days_of(term).count(day => deserves_star(day.rulebook, day.number))

  // Each lesson of term is either held or canceled, and on each day the newt grows or all is quiet.
  claim result.lessons_held + result.lessons_canceled
    == year.days_of(term).sum(day => timetable(day.number).size)
  claim result.growths + result.quiet_days == year.days_of(term).size + 1

  days = year.days_of(term)

  Tally {
    stars: year.stars(term),
    quiet_days: days.count(day => day.is_quiet()),
    lessons_held: days.sum(day => day.lessons_held()),
    lessons_canceled: days.sum(day => day.canceled.size),
    growths: year.growths_by(term.last_day()),
  }
}

// The comment for "Requires improvement" is true of every term that gets it.
pub proof fn poor_terms_lose_a_lesson_when_quiet(year: Year, term: Term) {
  require tally(year, term).verdict() == :poor

  claim every day in year.days_of(term) {
    if day.is_quiet() { not day.canceled.is_empty() }
  }
}

// Nothing in a later term changes a finished term's figures, and so its verdict.
pub proof fn finished_terms_stand(decisions: [Decision], term: Term) {
  require term.last_day() <= decisions.size

  spec then = Year.replay(decisions[..term.last_day()])
  spec now = Year.replay(decisions)
  claim now.days_of(term) == then.days_of(term)
  claim tally(now, term) == tally(then, term)

  prove every number in 0..=term.last_day() { now.days[number] == then.days[number] } by {
    same_decisions_give_same_days(decisions, decisions[..term.last_day()], number)
  }
}

pub fn Tally.lessons(self) -> Text { "{@lessons_held} of {@lessons_held + @lessons_canceled}" }

pub fn Tally.newt(self) -> Text { story.newt_sizes[@growths].comparison }

pub table Verdict | title: Str                      | comment: Str {
  outstanding     | "Outstanding"                   | "The rules are watertight, and so is the newt."
  good            | "Good"                          | "Learning takes place, often around the newt."
  satisfactory    | "Satisfactory"                  | "Order was achieved at least once. The inspector was told that he had just missed it."
  poor            | "Requires improvement"          | "Whenever the newt was stopped this term, so was a lesson."
  overrun         | "A newt with a school attached" | "The pupils show a remarkable grasp of the rules. The inspector thanks the newt for having him."
  closed          | "Not technically a school"      | "The inspector counted more lessons canceled than held, and wonders what the building is for."
}

pub fn Tally.verdict(self) -> Verdict {
  if @lessons_canceled > @lessons_held { return :closed }
  if @stars >= 8 { return :outstanding }
  if @stars >= 4 { return :good }
  if @stars >= 1 { return :satisfactory }
  if @quiet_days > 0 { :poor } else { :overrun }
}

pub fn Inspection.comment(self) -> Text {
  verdict = @totals.verdict()
  if verdict == :outstanding {
    "{verdict.comment} {news_of_quibble(@term)}"
  } else {
    verdict.comment
  }
}

// She can only leave once, so that waits for the end of the year.
table news_of_quibble(term: Term) -> Str {
  :autumn => "Miss Quibble has asked for a lawyer for Christmas."
  :spring => "Miss Quibble has been seen revising."
  :summer => "Miss Quibble has left to study law."
}

// The handbook as it's copied, to send to a friend.
pub fn Contents.as_text(self) -> Text {
  var lines: List<Text> = ["ONE MORE SCHOOL RULE: THE HANDBOOK"]
  for inspection in @inspections {
    totals = inspection.totals
    lines += [
      "{inspection.term.label} term",
      "Inspector’s verdict: {totals.verdict().title}",
      "Gold stars: {totals.stars}. Lessons held: {totals.lessons()}. The newt is the size of {totals.newt()}.",
      "",
    ]
  }

  for entry in @entries {
    lines.push("{entry.clause.number}. {wording.sentence(entry.clause.rule)} ({entry.history()})")
  }

  lines.join("\n")
}
