import ./games { careful_term, good_year, idle_term, idle_year, tyrants_term }

test "the year opens with an incident and no rules" {
  year = Year()
  expect year.today().number == 0 and year.today().rulebook.clauses.is_empty()
  expect year.growths_by(0) == 1
}

test "plain rules can earn nine stars without canceling a lesson" {
  year = Year.replay(careful_term())
  expect year.finished_terms() == [:autumn]
  expect year.days.filter(day => day.earns_star()).map(day => day.number)
    == [4, 5, 6, 7, 8, 9, 10, 11, 12]
  expect year.days.all(day => day.canceled.is_empty())
  expect year.growths_by(2) == 3 and year.growths_by(12) == 4
}

test "each thing that comes to the school opens a new loophole" {
  day = each(5, 7, 9, 11)
  year = Year.replay(careful_term()[..day - 1] + [Decision {}])
  expect year.days[day - 1].is_quiet() and not year.days[day].is_quiet()
}

test "the pupils can prepare a teapot first, and become a teacher for the last step" {
  var decisions = careful_term()[..9].list()
  decisions[7] = Decision {}
  expect Year.replay(decisions).today().steps().map(step => step.trick)
    == [:disguise_newt, :enlarge_teapot, :wear_mortarboard, :unmask_newt]
}

test "doing nothing lets the newt grow every day" {
  year = Year.replay(idle_term())
  expect year.growths_by(12) == 13 and year.stars(:autumn) == 0
}

test "a quiet day with no lessons earns no star" {
  year = Year.replay(tyrants_term())
  expect year.growths_by(12) == 1 and year.stars(:autumn) == 0
  expect year.today().lessons_held() == 0
}

test "a repeal brings the lessons back, and leaves yesterday as it was" {
  year = Year.replay([Decision { rule: Rule {} }, Decision { repeals: [1] }])
  expect year.days.map(day => day.lessons_held()) == [5, 0, 5]
  expect year.days.map(day => day.rulebook.clauses.size) == [0, 1, 0]
}

test "no day comes after the last" {
  expect Year.replay(idle_year() + idle_term()).today().number == 36
}

test "the newt is back to a sofa after each holiday" {
  year = Year.replay(idle_year())
  expect [12, 13, 24, 25, 36].map(day => year.growths_by(day)) == [13, 2, 13, 2, 13]
  expect Year.replay(idle_term() + tyrants_term()[..1]).growths_by(13) == 1
}

test "in the good year the newt grows four more times, and each term has its own stars" {
  year = Year.replay(good_year())
  expect year.days[13..]
      .filter(day => not day.earns_star())
      .map(day => (day.number, day.steps().size))
    == [(13, 1), (14, 2), (16, 4), (25, 3)]
  expect Term.all.map(term => year.stars(term)) == [9, 9, 11]
}
