import ./games { careful_term, good_year, idle_term, idle_year, tyrants_term }
import ./rules { Rule }
import ./year { Decision }

test "the careful, the idle and the tyrant each get their own verdict" {
  careful = tally(Year.replay(careful_term()), :autumn)
  expect careful
    == Tally { stars: 9, quiet_days: 9, lessons_held: 80, lessons_canceled: 0, growths: 4 }
  expect careful.verdict() == :outstanding
  expect tally(Year.replay(idle_term()), :autumn).verdict() == :overrun

  tyrant = tally(Year.replay(tyrants_term()), :autumn)
  expect tyrant
    == Tally { stars: 0, quiet_days: 12, lessons_held: 0, lessons_canceled: 80, growths: 1 }
  expect tyrant.verdict() == :closed
}

test "the verdict rises with the stars" {
  verdicts = [0, 1, 3, 4, 7, 8].map(
    stars => Tally {
      stars,
      quiet_days: 8,
      lessons_held: 70,
      lessons_canceled: 10,
      growths: 5,
    }.verdict()
  )
  expect verdicts == [:poor, :satisfactory, :satisfactory, :good, :good, :outstanding]
}

test "it's still a school until more lessons are canceled than held" {
  half = Tally { stars: 4, quiet_days: 12, lessons_held: 40, lessons_canceled: 40, growths: 1 }
  expect half.verdict() == :good
  expect Tally { ..half, lessons_held: 39, lessons_canceled: 41 }.verdict() == :closed
}

// The things that the inspector reports as fact, and whether each is true of a term.
fn findings(totals: Tally) -> List<(Text, Bool)> {
  [
    ("watertight", totals.quiet_days > 6),
    ("Learning takes place", totals.lessons_held >= totals.lessons_canceled),
    ("Order was achieved at least once", totals.stars > 0),
    ("Whenever the newt was stopped this term, so was a lesson", totals.stars == 0),
    ("remarkable grasp of the rules", totals.quiet_days < 6),
    ("more lessons canceled than held", totals.lessons_canceled > totals.lessons_held),
  ]
}

test "whatever the term has been like, the inspector's comment agrees with its figures" {
  (quiet_days, lessons_held) = (each(0..13), each(0, 39, 40, 41, 80))
  (growths, lessons_canceled) = (13 - quiet_days, 80 - lessons_held)
  for stars in 0..=quiet_days {
    totals = Tally { stars, quiet_days, lessons_held, lessons_canceled, growths }
    said = findings(totals).filter(((words, _)) => totals.verdict().comment.contains(words))
    expect not said.is_empty()
    expect said.filter(((_, is_true)) => not is_true) == []

    // No finding outlives the comment that it was written for.
    for (words, _) in findings(totals) { expect Verdict.all.any(it => it.comment.contains(words)) }
  }
}

test "the handbook remembers why each rule was written, what it cost and when it went" {
  year = Year.replay([
    Decision { rule: Rule { spell: :only(:enlarge), thing: :only(:newt) } },
    Decision { rule: Rule { spell: :only(:enlarge) } },
    Decision {},
    Decision { rule: Rule { hour: :only(:dusk) }, repeals: [2] },
  ])

  expect entries(year).map(entry => entry.history()) == [
    "Written after a Perfectly Ordinary Enlargement.",
    "Written after the Affair of the Pumpkin. Blamed for 4 lost lessons. Repealed from day 4.",
    "Written after a quiet day, on a feeling. Blamed for 1 lost lesson.",
  ]
}

test "every rule that's written is in the handbook once, in order" (decisions: [Decision; 4]) {
  listed = entries(Year.replay(decisions))
  expect listed.map(entry => entry.clause.rule) == decisions.filter_map(decision => decision.rule)
  expect listed.map(entry => entry.clause.number) == List.filled_by(listed.size, i => i + 1)
}

test "all through a later term, the handbook stands as at the last verdict" {
  // After each verdict, rules are written, and old ones are repealed or blamed for more lessons.
  decisions = tyrants_term() + tyrants_term() + [Decision { repeals: [1, 2] }] + good_year()[..10]
  for verdict_day in [12, 24] {
    at_verdict = contents(Year.replay(decisions[..verdict_day]))
    expect at_verdict.inspections.size == verdict_day / 12
      and at_verdict.entries.size == verdict_day / 12
    for day in verdict_day + 1..verdict_day + 12 {
      expect contents(Year.replay(decisions[..day])) == at_verdict
    }
  }
}

test "a rule is written in dread of a move, unless there was an incident that day" {
  occasions = entries(Year.replay(good_year())).map(entry => entry.occasion)
  expect occasions[9]
    == "Written in dread of the newt’s move to the kitchen and Dueling’s move to the greenhouse."
  expect occasions[12] == "Written in dread of Deportment’s move to noon."
  expect List.filled_by(21, i => i + 1).filter(number => occasions[number - 1].contains("dread"))
    == [5, 6, 8, 9, 10, 13, 15, 16, 17, 19, 20, 21]

  after_incident = idle_year()[..each(4, 12, 15)] + [Decision { rule: Rule {} }]
  expect entries(Year.replay(after_incident))[0].occasion
    == "Written after a Perfectly Ordinary Enlargement."
}
