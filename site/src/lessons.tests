import ./rules { Rule }

fn canceled_by(rule: Rule, day: Int) -> List<Lesson> {
  var book = Rulebook()
  book.add(rule)
  cancellations(book, day).map(found => found.lesson)
}

test "an empty rulebook cancels nothing" { expect cancellations(Rulebook(), 12).is_empty() }

test "a ban on everything cancels just the lessons that have started" {
  expect canceled_by(Rule {}, 4) == [:astronomy, :cookery, :transformation, :gardening, :literature]
  expect canceled_by(Rule {}, 5).size == 6
  expect canceled_by(Rule {}, 11).size == 9
}

test "a ban on enlarging costs two lessons, unless it's only about the newt" {
  expect canceled_by(Rule { spell: :only(:enlarge) }, 1) == [:cookery, :gardening]
  expect canceled_by(Rule { spell: :only(:enlarge), thing: :only(:newt) }, 12).is_empty()
}

test "a cancellation names the rule, and the need that it forbids" {
  var book = Rulebook()
  book.add(Rule { spell: :only(:enlarge), thing: :only(:newt) })
  book.add(Rule { person: :only(:prefect), place: :only(:tower) })
  [found] = cancellations(book, 1) else panic("one lesson should be canceled")
  expect found.lesson == :astronomy and found.objections.map(it => it.clause.number) == [2]
  expect found.objections[0].act
    == Act { person: :prefect, spell: :summon, thing: :teapot, place: :tower, hour: :midnight }
}

test "each rule is named once, lowest number first, whichever need it forbids" {
  var book = Rulebook()
  book.add(Rule { person: :only(:prefect), place: :only(:tower) })
  book.add(Rule { spell: :only(:enlarge), thing: :only(:newt) })
  book.add(Rule { place: :only(:tower) })
  [found] = cancellations(book, 1) else panic("one lesson should be canceled")
  expect found.objections.map(it => (it.clause.number, it.act.thing)) == [(1, :teapot), (3, :newt)]
}

test "no lesson needs a word before it has come to the school" (lesson: Lesson) {
  for need in lesson.needs() {
    expect [need.person.first_day, need.spell.first_day, need.thing.first_day].all(
      day => day <= lesson.first_day
    )
  }
}

test "no two lessons are in the same room at the same hour" (first: Lesson, second: Lesson) {
  expect first == second or first.place != second.place or first.hour != second.hour
}
