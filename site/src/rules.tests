const first_offense = Act {
  person: :first_year,
  spell: :enlarge,
  thing: :newt,
  place: :classroom,
  hour: :midnight,
}

test "a rule forbids an act only if all five of its words fit" {
  rule = Rule.against(first_offense)
  expect rule.forbids(first_offense)
  expect not rule.forbids(Act { ..first_offense, person: :prefect })
  expect not rule.forbids(Act { ..first_offense, spell: :shrink })
  expect not rule.forbids(Act { ..first_offense, thing: :teapot })
  expect not rule.forbids(Act { ..first_offense, place: :tower })
  expect not rule.forbids(Act { ..first_offense, hour: :noon })
}

test "a rule that names nothing forbids everything" (act: Act) { expect Rule {}.forbids(act) }

test "an exception lets off just the word that it names" (act: Act) {
  expect Rule { person: :all_but(:teacher) }.forbids(act) == (act.person != :teacher)
}

test "an act is permitted once every rule against it has been repealed" {
  var book = Rulebook()
  expect book.permits(first_offense)
  book.add(Rule { hour: :only(:noon) })
  book.add(Rule { thing: :only(:newt) })
  book.add(Rule { spell: :only(:enlarge) })
  expect not book.permits(first_offense)
  book.repeal([2])
  expect not book.permits(first_offense)
  book.repeal([3])
  expect book.permits(first_offense)
}

test "a repealed rule's number isn't used again" {
  var book = Rulebook()
  book.add(Rule {})
  book.repeal([1])
  book.add(Rule {})
  expect book.clauses.map(clause => clause.number) == [2]
}

test "a rule covers itself and anything narrower, but nothing wider" {
  (narrow, wide) = (Rule.against(first_offense), Rule { hour: :all_but(:noon) })
  expect wide.covers(wide) and wide.covers(narrow)
  expect not narrow.covers(wide)
}

test "a draft is a duplicate of the oldest rule that covers it and isn't being repealed" {
  var book = Rulebook()
  book.add(Rule { hour: :only(:noon) })
  book.add(Rule { thing: :only(:newt) })
  book.add(Rule {})
  draft = Rule.against(first_offense)
  expect book.duplicate_of(draft, [])?.number == 2
  expect book.duplicate_of(draft, [2])?.number == 3
  expect book.duplicate_of(draft, [2, 3]) is none
}
