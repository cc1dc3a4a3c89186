import ./games { book_of }
import ./rules { Rule }

fn canceled_by(rule: Rule, day: Int) -> List<Lesson> {
  cancellations(book_of([rule]), day).map(found => found.lesson)
}

test "an empty rulebook cancels nothing" { expect cancellations(Rulebook(), 12).is_empty() }

test "a ban on everything cancels just the lessons that have started" {
  expect canceled_by(Rule {}, 4) == [:astronomy, :cookery, :transformation, :gardening, :literature]
  expect canceled_by(Rule {}, 5).size == 6
  expect canceled_by(Rule {}, 11).size == 9
}

test "a ban on enlarging costs two lessons, unless it's only about the newt" {
  expect canceled_by(Rule { spell: :only(:enlarge) }, 1) == [:cookery, :gardening]
  expect canceled_by(Rule { spell: :only(:enlarge), thing: :only(:newt) }, 12).is_empty()
}

test "a cancellation names the rule, and the need that it forbids" {
  book = book_of([
    Rule { spell: :only(:enlarge), thing: :only(:newt) },
    Rule { person: :only(:prefect), place: :only(:tower) },
  ])

  [found] = cancellations(book, 1) else panic("one lesson should be canceled")
  expect found.lesson == :astronomy and found.objections.map(it => it.clause.number) == [2]
  expect found.objections[0].act
    == Act { person: :prefect, spell: :summon, thing: :teapot, place: :tower, hour: :midnight }
}

test "each rule is named once, lowest number first, whichever need it forbids" {
  book = book_of([
    Rule { person: :only(:prefect), place: :only(:tower) },
    Rule { spell: :only(:enlarge), thing: :only(:newt) },
    Rule { place: :only(:tower) },
  ])

  [found] = cancellations(book, 1) else panic("one lesson should be canceled")
  expect found.objections.map(it => (it.clause.number, it.act.thing)) == [(1, :teapot), (3, :newt)]
}

test "no lesson needs a word before it has come to the school" (lesson: Lesson) {
  for need in lesson.needs() {
    expect [need.person.first_day, need.spell.first_day, need.thing.first_day].all(
      day => day <= lesson.first_day
    )
  }
}

test "no two lessons are in the same room at the same hour" (first: Lesson, second: Lesson) {
  for day in 0..=36 {
    expect first == second or setting(first, day) != setting(second, day)
  }
}

test "a rule catches a lesson in its new room or at its new hour, from the day of the move" {
  in_greenhouse = Rule { place: :only(:greenhouse) }
  expect canceled_by(in_greenhouse, 12) == [:gardening]
  expect canceled_by(in_greenhouse, 13) == [:dueling, :gardening]
  at_midnight = Rule { hour: :only(:midnight) }
  expect canceled_by(at_midnight, 21) == [:astronomy] and canceled_by(at_midnight, 22).is_empty()
}

test "the timetable is in order of hour, whatever has moved" {
  expect timetable(36) == [
    :cookery, :fractions, :history, :dueling, :transformation, :astronomy, :gardening, :deportment,
    :literature,
  ]
}
