import ./games { careful_term, idle_term, tyrants_term }

test "the term opens with an incident and no rules" {
  term = Term()
  expect term.today().number == 0 and term.today().rulebook.clauses.is_empty()
  expect term.growths_by(0) == 1
}

test "plain rules can earn nine stars without canceling a lesson" {
  term = Term.replay(careful_term())
  expect term.is_over()
  expect term.days.filter(day => day.earns_star()).map(day => day.number)
    == [4, 5, 6, 7, 8, 9, 10, 11, 12]
  expect term.days.all(day => day.canceled.is_empty())
  expect term.growths_by(2) == 3 and term.growths_by(12) == 4
}

test "each thing that comes to the school opens a new loophole" {
  day = each(5, 7, 9, 11)
  term = Term.replay(careful_term()[..day - 1] + [Decision {}])
  expect term.days[day - 1].is_quiet() and not term.days[day].is_quiet()
}

test "the pupils can prepare a teapot first, and become a teacher for the last step" {
  var decisions = careful_term()[..9].list()
  decisions[7] = Decision {}
  expect Term.replay(decisions).today().steps().map(step => step.trick)
    == [:disguise_newt, :enlarge_teapot, :wear_mortarboard, :unmask_newt]
}

test "doing nothing lets the newt grow every day" {
  term = Term.replay(idle_term())
  expect term.growths_by(12) == 13 and term.stars() == 0
}

test "a quiet day with no lessons earns no star" {
  term = Term.replay(tyrants_term())
  expect term.growths_by(12) == 1 and term.stars() == 0
  expect term.today().lessons_held() == 0
}

test "a repeal brings the lessons back, and leaves yesterday as it was" {
  term = Term.replay([Decision { rule: Rule {} }, Decision { repeals: [1] }])
  expect term.days.map(day => day.lessons_held()) == [5, 0, 5]
  expect term.days.map(day => day.rulebook.clauses.size) == [0, 1, 0]
}

test "no day comes after the last" {
  expect Term.replay(idle_term() + idle_term()).today().number == last_day
}
