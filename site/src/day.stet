// The record of one day of term. Its claims include the game's three promises, and since no other
// file can build or change a Day, they hold for every day that the page shows.
import ./lessons {
  Cancellation, Lesson, can_be_held, cancellations, is_justified, names_every_rule, timetable,
}
import ./rules { Rulebook }
import ./search { find_loophole, is_loophole, needs_at_least }
import ./tricks { Step }

// `number` is the day's place in the year, which settles its timetable and the newt's room. `plan`
// is none on a quiet day.
pub type Day {
  pub readonly number: Int,
  pub readonly rulebook: Rulebook,
  pub readonly plan: List<Step>?,
  pub readonly canceled: List<Cancellation>,
}
  // Every step of a loophole is permitted by the rulebook as it stood that day, and the plan works.
  claim if @plan is some(steps) { is_loophole(steps, @rulebook, @number) }
  // The plan is a short one, and there's none shorter.
  claim if @plan is some(steps) {
    steps.size <= short_plan and needs_at_least(steps.size, @rulebook, @number)
  }
  // A lesson is canceled only if a named rule forbids something that it needs.
  claim every cancellation in @canceled { is_justified(cancellation, @rulebook, @number) }
  // No rule that's in a lesson's way goes unnamed, so repealing those that are brings it back.
  claim every cancellation in @canceled { names_every_rule(cancellation, @rulebook, @number) }
  // The head teacher is never blamed for a lesson that hasn't started, and never gets away with one
  // that broke a rule.
  claim every lesson: Lesson {
    @canceled.any(it => it.lesson == lesson)
      == (lesson.first_day <= @number and not can_be_held(lesson, @rulebook, @number))
  }
  // No lesson is counted twice.
  claim @canceled.size
    == timetable(@number).count(lesson => not can_be_held(lesson, @rulebook, @number))
  // A day is quiet only if there was no short plan to find.
  claim if @plan is none { is_watertight(@rulebook, @number) }

// The README's limit. It's kept apart from the search's own, so that a change to that is noticed.
const short_plan = 7

pub spec fn is_watertight(book: Rulebook, day: Int) -> Bool {
  needs_at_least(short_plan + 1, book, day)
}

// The rules leave the pupils no short plan, and the teachers all that they need.
pub spec fn deserves_star(book: Rulebook, day: Int) -> Bool {
  is_watertight(book, day) and every lesson: Lesson {
    if lesson.first_day <= day { can_be_held(lesson, book, day) }
  }
}

pub fn Day.new(number: Int, take rulebook: Rulebook) -> Day {
  claim result.number == number and result.rulebook == rulebook

  Day {
    number,
    rulebook,
    plan: find_loophole(rulebook, number),
    canceled: cancellations(rulebook, number),
  }
}

pub fn Day.is_quiet(self) -> Bool {
  claim result == is_watertight(@rulebook, @number)

  @plan is none
}

pub fn Day.steps(self) -> List<Step> { @plan else [] }

pub fn Day.earns_star(self) -> Bool {
  claim result == deserves_star(@rulebook, @number)

  @is_quiet() and @canceled.is_empty()
}

pub fn Day.lessons_held(self) -> Int {
  claim result == timetable(@number).count(lesson => can_be_held(lesson, @rulebook, @number))

  timetable(@number).size - @canceled.size
}

pub fn Day.cancellation_of(self, lesson: Lesson) -> Cancellation? {
  claim (result is none) == (lesson.first_day > @number or can_be_held(lesson, @rulebook, @number))
  claim if result is some(found) {
    found.lesson == lesson and is_justified(found, @rulebook, @number)
  }

  @canceled.first_where(cancellation => cancellation.lesson == lesson)
}
