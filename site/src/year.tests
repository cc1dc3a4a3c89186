import ./games { careful_term, idle_term, tyrants_term }

test "the term opens with an incident and no rules" {
  year = Year()
  expect year.today().number == 0 and year.today().rulebook.clauses.is_empty()
  expect year.growths_by(0) == 1
}

test "plain rules can earn nine stars without canceling a lesson" {
  year = Year.replay(careful_term())
  expect year.is_over()
  expect year.days.filter(day => day.earns_star()).map(day => day.number)
    == [4, 5, 6, 7, 8, 9, 10, 11, 12]
  expect year.days.all(day => day.canceled.is_empty())
  expect year.growths_by(2) == 3 and year.growths_by(12) == 4
}

test "each thing that comes to the school opens a new loophole" {
  day = each(5, 7, 9, 11)
  year = Year.replay(careful_term()[..day - 1] + [Decision {}])
  expect year.days[day - 1].is_quiet() and not year.days[day].is_quiet()
}

test "the pupils can prepare a teapot first, and become a teacher for the last step" {
  var decisions = careful_term()[..9].list()
  decisions[7] = Decision {}
  expect Year.replay(decisions).today().steps().map(step => step.trick)
    == [:disguise_newt, :enlarge_teapot, :wear_mortarboard, :unmask_newt]
}

test "doing nothing lets the newt grow every day" {
  year = Year.replay(idle_term())
  expect year.growths_by(12) == 13 and year.stars() == 0
}

test "a quiet day with no lessons earns no star" {
  year = Year.replay(tyrants_term())
  expect year.growths_by(12) == 1 and year.stars() == 0
  expect year.today().lessons_held() == 0
}

test "a repeal brings the lessons back, and leaves yesterday as it was" {
  year = Year.replay([Decision { rule: Rule {} }, Decision { repeals: [1] }])
  expect year.days.map(day => day.lessons_held()) == [5, 0, 5]
  expect year.days.map(day => day.rulebook.clauses.size) == [0, 1, 0]
}

test "no day comes after the last" {
  expect Year.replay(idle_term() + idle_term()).today().number == last_day
}
