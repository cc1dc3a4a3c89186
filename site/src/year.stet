// The school year is a list of days, each of which follows from what the head teacher decided the
// night before.
import json { Json }
import ./day { Day, deserves_star }
import ./rules { Clause, Rule, Rulebook }
import ./search { is_loophole }
import ./terms { Term, last_day }
import ./tricks { Step }
import ./words { Act }

// One evening's work: at most one new rule, and the numbers of any rules to repeal.
pub data Decision is Json { rule: Rule? = none, repeals: List<Int> = [] }

pub type Year { pub readonly days: List<Day> }
  claim 1 <= @days.size <= last_day + 1
  claim every number, day in @days { day.number == number }
  // The year opens with no rules, and so with an incident.
  claim @days[0].rulebook.clauses.is_empty() and @days[0].rulebook.next_number == 1
  claim @days[0].plan is not none
  // A number is never used again, for another rule or for one that has been repealed.
  claim every later in 0..@days.size {
    every earlier in 0..later {
      keeps_numbers(@days[earlier].rulebook, @days[later].rulebook)
    }
  }

// A rule in the later book was either in the earlier one, or has a number that was then unused.
spec fn keeps_numbers(earlier: Rulebook, later: Rulebook) -> Bool {
  earlier.next_number <= later.next_number and every clause in later.clauses {
    earlier.clauses.has(clause) or clause.number >= earlier.next_number
  }
}

// A day's rules are yesterday's, without those repealed, and then the new one.
spec fn follows(today: Rulebook, yesterday: Rulebook, decision: Decision) -> Bool {
  kept = yesterday.clauses.filter(clause => not decision.repeals.has(clause.number))
  number = yesterday.next_number
  match decision.rule {
    some(rule) =>
      today.clauses == kept + [Clause { number, rule }] and today.next_number == number + 1
    none => today.clauses == kept and today.next_number == number
  }
}

spec fn was_left_standing(clause: Clause, decisions: [Decision], day: Int) -> Bool {
  any evening in 0..day {
    decisions[evening].rule == clause.rule
      and every later in evening + 1..day { not decisions[later].repeals.has(clause.number) }
  }
}

pub fn Year.new() -> Year {
  rulebook = Rulebook()

  // With no rules, there's a plan to find.
  prove is_loophole(
    [Step { trick: :enlarge_newt, person: :first_year, place: :classroom, hour: :noon }],
    rulebook,
    0,
  )
  Year { days: [Day(0, rulebook)] }
}

pub fn Year.replay(decisions: [Decision]) -> Year {
  // No saved decisions can make this panic, or go on for ever.
  claim never panics
  claim terminates

  // Each decision makes one day, until the year is over.
  claim result.days.size == min(decisions.size, last_day) + 1
  claim every number in 1..result.days.size {
    follows(result.days[number].rulebook, result.days[number - 1].rulebook, decisions[number - 1])
  }

  // A day goes by its date and its rules, and nothing else.
  claim every day in result.days { day == Day(day.number, day.rulebook) }

  // Nobody is held to a rule that the head teacher hadn't written by then, or had repealed.
  claim every day in result.days {
    every clause in day.rulebook.clauses { was_left_standing(clause, decisions, day.number) }
  }

  var year = Year()
  for decision in decisions { year.advance(decision) }
  year
}

pub fn Year.today(self) -> read Day { @days[@days.size - 1] }

fn Year.is_over(self) -> Bool { @days.size > last_day }

// Lets one more day pass, unless the year is over.
pub fn Year.advance(edit self, decision: Decision) {
  claim @days.size == min(old @days.size + 1, last_day + 1)

  // A new rule or a repeal never rewrites a day that has passed.
  claim every number, day in old @days { identical(@days[number], day) }

  claim if not old @is_over() { follows(@today().rulebook, old @today().rulebook, decision) }

  if @is_over() { return }
  var rulebook = copy @today().rulebook
  rulebook.repeal(decision.repeals)
  if decision.rule is some(rule) { rulebook.add(rule) }
  @days.push(Day(@days.size, rulebook))
}

// Those of a term's days 1 to 12 that have come so far.
pub fn Year.days_of(self, term: Term) -> [Day] {
  claim result.size <= 12
  claim every day in result {
    @days.has(day) and day.number > 0 and Term.of(day.number) == term
  }

  claim every day in @days[1..] {
    if Term.of(day.number) == term { result.has(day) }
  }

  @days[min(term.day(1), @days.size)..min(term.last_day() + 1, @days.size)]
}

pub fn Year.finished_terms(self) -> List<Term> {
  claim every term: Term { result.has(term) == (@days_of(term).size == 12) }

  Term.all.filter(term => term.last_day() <= @today().number)
}

// The year as it was at the end of its last finished term.
pub fn Year.at_last_verdict(self) -> Year {
  claim result.days == @days[..(@days.size - 1) / 12 * 12 + 1]

  last = @finished_terms().last()?.last_day() else 0
  Year { days: @days[..last + 1] }
}

// How many sizes the newt has gone up by the end of a day. Each term finds it the size of a sofa,
// which is one.
pub fn Year.growths_by(self, number: Int) -> Int {
  // However many terms the newt runs wild for, it never outgrows the school.
  claim 1 <= result <= 13

  1 + @days_of(Term.of(number)).count(day => day.number <= number and not day.is_quiet())
}

pub fn Year.stars(self, term: Term) -> Int {
  claim result == @days_of(term).count(day => deserves_star(day.rulebook, day.number))

  @days_of(term).count(day => day.earns_star())
}

// The spell by which the newt last grew.
pub fn Year.last_offense(self) -> Act {
  claim never panics

  day = @days.last_where(day => not day.is_quiet()) else panic("the year opens with an incident")
  (day.steps().last() else panic("an incident has a step")).act()
}

// However far apart two days are, a report's "Rule 3" means one rule, and a repeal is for good.
pub proof fn numbers_are_never_reused(year: Year, first: Day, between: Day, last: Day) {
  require year.days.has(first) and year.days.has(between) and year.days.has(last)
  require first.number <= between.number <= last.number
  claim every clause in first.rulebook.clauses {
    every other in last.rulebook.clauses {
      if other.number == clause.number { other == clause and between.rulebook.clauses.has(clause) }
    }
  }
}

// Two years that begin with the same decisions begin with the same days, however they go on. So
// although the days are worked out afresh from what's saved, no later decision changes an earlier
// one.
pub proof fn same_decisions_give_same_days(first: [Decision], second: [Decision], number: Int) {
  require 0 <= number <= min(min(first.size, second.size), last_day)
  require first[..number] == second[..number]
  claim Year.replay(first).days[number] == Year.replay(second).days[number]

  if number > 0 { same_decisions_give_same_days(first, second, number - 1) }
}
