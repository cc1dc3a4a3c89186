// The three terms. Days are numbered straight through the year, so spring 1 is day 13. Day 0 is the
// first incident, which happens before there are any rules, and is filed under autumn.

pub const term_length = 12
pub const last_day = 3 * term_length

pub table Term | label: Str {
  autumn       | "Autumn"
  spring       | "Spring"
  summer       | "Summer"
}

// The number in the year of one of this term's days.
pub fn Term.day(self, number: Int) -> Int { Int(self) * term_length + number }

pub fn Term.first_day(self) -> Int {
  if self == :autumn { 0 } else { @day(1) }
}

pub fn Term.last_day(self) -> Int { @day(term_length) }

pub fn Term.next(self) -> Term? { Term.all.get(Int(self) + 1) }

pub fn Term.of(day: Int) -> Term {
  claim if 0 <= day <= last_day { result.first_day() <= day <= result.last_day() }

  if day <= Term.autumn.last_day() { return :autumn }
  if day <= Term.spring.last_day() { :spring } else { :summer }
}

pub fn day_of_term(day: Int) -> Int { day - Term.of(day).day(0) }

pub fn follows_holiday(day: Int) -> Bool { Term.of(day) != :autumn and day_of_term(day) == 1 }

// A day as it's named in a sentence, such as "day 3" or "spring 3".
pub fn day_name(day: Int) -> Text {
  term = Term.of(day)
  if term == :autumn { "day {day}" } else { "{term.name} {day_of_term(day)}" }
}

// The same, to begin a sentence.
pub fn day_title(day: Int) -> Text {
  term = Term.of(day)
  if term == :autumn { "Day {day}" } else { "{term.label} {day_of_term(day)}" }
}
