// The record of one day of term. Its claims are the game's three promises, and since no other file
// can build or change a Day, they hold for every day that the page shows.
import ./lessons { Cancellation, Lesson, cancellations, is_justified, timetable }
import ./rules { Rulebook }
import ./search { find_loophole, is_loophole, max_steps, needs_at_least }
import ./tricks { Step }

// `plan` is none on a quiet day.
pub type Day {
  pub readonly number: Int,
  pub readonly rulebook: Rulebook,
  pub readonly plan: List<Step>?,
  pub readonly canceled: List<Cancellation>,
}
  // Every step of a loophole is permitted by the rulebook as it stood that day, and the plan works.
  claim if @plan is some(steps) { is_loophole(steps, @rulebook, @number) }
  // A lesson is canceled only if a named rule forbids something that it needs.
  claim every cancellation in @canceled { is_justified(cancellation, @rulebook) }
  // A day is quiet only if there was no short plan to find.
  claim if @plan is none { needs_at_least(max_steps + 1, @rulebook, @number) }

pub fn Day.new(number: Int, take rulebook: Rulebook) -> Day {
  claim result.number == number and result.rulebook == rulebook

  // The head teacher is never blamed for a lesson that hasn't started, and never gets away with
  // one that broke a rule.
  claim every cancellation in result.canceled { cancellation.lesson.first_day <= number }
  claim every lesson in timetable(number) {
    result.canceled.any(cancellation => cancellation.lesson == lesson)
      or lesson.acts().all(act => rulebook.permits(act))
  }

  Day {
    number,
    rulebook,
    plan: find_loophole(rulebook, number),
    canceled: cancellations(rulebook, number),
  }
}

pub fn Day.is_quiet(self) -> Bool { @plan is none }

pub fn Day.steps(self) -> List<Step> { @plan else [] }

pub fn Day.earns_star(self) -> Bool { @is_quiet() and @canceled.is_empty() }

pub fn Day.lessons_held(self) -> Int { timetable(@number).size - @canceled.size }

pub fn Day.cancellation_of(self, lesson: Lesson) -> Cancellation? {
  @canceled.first_where(cancellation => cancellation.lesson == lesson)
}
