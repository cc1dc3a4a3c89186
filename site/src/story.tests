import ./games { idle_term, tyrants_term }
import ./lessons { Lesson }
import ./terms { last_day, term_length }
import ./year { Year }

test "the newt starts as a sofa, and has a new size for every day of term" {
  year = Year.replay(idle_term())
  headlines = year.days.map(day => headline(day, year.growths_by(day.number)))
  expect headlines[0] == "The newt is now the size of a sofa"
  expect headlines[term_length] == "The newt is now the size of the school"
  expect Set.of(headlines).size == term_length + 1
}

test "a day with no plan is admitted to be quiet" {
  day = Year.replay(tyrants_term()).days[5]
  expect headline(day, 1) == "A quiet day"
  expect summary(day, 1)
    == "The pupils searched all night and found no plan. The newt slept. The newt is still the size of a sofa."
}

test "every step can be told on every day" (step: Step) {
  for day in 0..=last_day { expect consequence(step, day).size > 0 }
}

test "each new lesson is announced by name, and nothing else is" {
  for day in 1..=last_day {
    if Lesson.all.first_where(lesson => lesson.first_day == day) is some(lesson) {
      expect (arrival_on(day)?.news else "").contains(lesson.title)
    } else {
      expect arrival_on(day) is none
    }
  }
}
