import ./games { book_of }
import ./lessons { Lesson }
import ./rules { Rule }

const no_enlarging_newt = Rule { spell: :only(:enlarge), thing: :only(:newt) }

fn tricks_against(rules: [Rule], day: Int) -> List<Trick> {
  (find_loophole(book_of(rules), day) else []).map(step => step.trick)
}

test "with no rules, a first-year just enlarges the newt" {
  expect find_loophole(Rulebook(), 0)
    == [Step { trick: :enlarge_newt, person: :first_year, place: :classroom, hour: :midnight }]
}

test "the pupils go to the room that the newt is in that day" {
  places = [12, 13, 24, 25, 33, 34].flat_map(
    day => (find_loophole(Rulebook(), day) else []).map(step => step.place)
  )
  expect places == [:classroom, :kitchen, :kitchen, :library, :library, :greenhouse]
}

test "a ban on everything leaves no plan" { expect find_loophole(book_of([Rule {}]), 12) is none }

test "a ban in the classroom moves the newt" {
  expect tricks_against([Rule { place: :only(:classroom) }], 1) == [:move_newt, :enlarge_newt]
}

test "the mirror is no use until it has been delivered" {
  expect tricks_against([no_enlarging_newt], 4) == [:grow_pumpkin, :serve_pumpkin]
  expect tricks_against([no_enlarging_newt], 5) == [:bounce_off_mirror]
}

test "an exception for teachers is safe until the mortarboard turns up" {
  rules = [Rule { person: :all_but(:teacher), thing: :all_but(:mortarboard) }]
  expect tricks_against(rules, 8).is_empty()
  expect tricks_against(rules, 9) == [:wear_mortarboard, :enlarge_newt]
}

test "hours in the wrong order are safe until the clock can be turned back" {
  rules = [
    Rule { thing: :only(:newt) },
    Rule { thing: :only(:mirror) },
    Rule { thing: :only(:ruler) },
    Rule { spell: :only(:enlarge), hour: :all_but(:teatime) },
    Rule { spell: :only(:summon), hour: :all_but(:dawn) },
  ]

  expect tricks_against(rules, 10).is_empty()
  expect tricks_against(rules, 11) == [:grow_pumpkin, :turn_back_clock, :serve_pumpkin]
}

test "no loophole is made of the lessons' own spells, so a perfect rulebook exists" {
  needed = Lesson.all.flat_map(lesson => lesson.acts(12))
  var book = Rulebook()
  for step in legal_steps(Rulebook(), 12) {
    if not needed.has(step.act()) { book.add(Rule.against(step.act())) }
  }

  expect find_loophole(book, 12) is none
}

test "Mina Quibble can't be a first-year while she's in the mortarboard" {
  rules = [
    Rule { person: :only(:prefect) },
    Rule { thing: :only(:newt) },
    Rule { thing: :only(:mirror) },
    Rule { thing: :only(:ruler) },
    Rule { person: :only(:first_year), spell: :only(:enlarge) },
  ]

  expect tricks_against(rules, 9) == [:wear_mortarboard, :grow_pumpkin, :serve_pumpkin]
  no_teacher_summons = Rule { person: :only(:teacher), spell: :only(:summon) }
  expect find_loophole(book_of(rules + [no_teacher_summons]), 9) is none
}
