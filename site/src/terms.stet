// The three terms. Days are numbered straight through the year, so spring 1 is day 13. Day 0 is the
// first incident, which happens before there are any rules, and is filed under autumn.

pub const term_length = 12

pub table Term | label: Str {
  autumn       | "Autumn"
  spring       | "Spring"
  summer       | "Summer"
}

// The number in the year of one of this term's days.
pub fn Term.day(self, number: Int) -> Int { Int(self) * term_length + number }
