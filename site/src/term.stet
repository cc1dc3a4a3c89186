// A term is a list of days, each of which follows from what the head teacher decided the night
// before.
import json { Json }
import ./day { Day, deserves_star }
import ./rules { Clause, Rule, Rulebook }
import ./words { Act }

// Day 0 is the first incident, which happens before there are any rules.
pub const last_day = 12

// One evening's work: at most one new rule, and the numbers of any rules to repeal.
pub data Decision is Json { rule: Rule? = none, repeals: List<Int> = [] }

pub type Term { pub readonly days: List<Day> }
  claim 1 <= @days.size <= last_day + 1
  claim every number, day in @days { day.number == number }

pub fn Term.new() -> Term { Term { days: [Day(0, Rulebook())] } }

pub fn Term.replay(decisions: [Decision]) -> Term {
  var term = Term()
  for decision in decisions { term.advance(decision) }
  term
}

pub fn Term.today(self) -> read Day { @days[@days.size - 1] }

pub fn Term.is_over(self) -> Bool { @days.size > last_day }

// Lets one more day pass, unless the term is over.
pub fn Term.advance(edit self, decision: Decision) {
  claim @days.size == min(old @days.size + 1, last_day + 1)

  // A new rule or a repeal never rewrites a day that has passed.
  claim every number, day in old @days { identical(@days[number], day) }

  // The new day's rules are yesterday's, without those repealed, and then the new one.
  spec yesterday = old @today().rulebook
  spec kept = yesterday.clauses.filter(clause => not decision.repeals.has(clause.number))
  claim if not old @is_over() {
    @today().rulebook.clauses
      == if decision.rule is some(rule) {
        kept + [Clause { number: yesterday.next_number, rule }]
      } else {
        kept
      }
  }

  if @is_over() { return }
  var rulebook = copy @today().rulebook
  rulebook.repeal(decision.repeals)
  if decision.rule is some(rule) { rulebook.add(rule) }
  @days.push(Day(@days.size, rulebook))
}

// How many times the newt has grown by the end of a day.
pub fn Term.growths_by(self, number: Int) -> Int {
  @days.count(day => day.number <= number and not day.is_quiet())
}

pub fn Term.stars(self) -> Int {
  claim result == @days.count(day => deserves_star(day.rulebook, day.number))

  @days.count(day => day.earns_star())
}

// The spell by which the newt last grew.
pub fn Term.last_offense(self) -> Act {
  day = @days.last_where(day => not day.is_quiet()) else panic("the term opens with an incident")
  (day.steps().last() else panic("an incident has a step")).act()
}
