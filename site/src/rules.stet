// What a rule forbids, and the book that the rules are kept in.
import json { Json }
import ./words { Act, Hour, Person, Place, Spell, Thing }

// What a rule says about one of an act's five words.
pub type Scope<T> = all | only(T) | all_but(T)
pub Scope<T: Json> is Json

pub fn Scope.includes<T: Equal>(self, word: T) -> Bool {
  match self {
    :all => true
    :only(named) => word == named
    :all_but(named) => word != named
  }
}

// Turns "the newt" into "anything but the newt", and back.
pub fn Scope.flipped<T: Copy>(self) -> Scope<T> {
  match self {
    :all => :all
    :only(named) => :all_but(named)
    :all_but(named) => :only(named)
  }
}

pub data Rule is Json {
  person: Scope<Person> = :all,
  spell: Scope<Spell> = :all,
  thing: Scope<Thing> = :all,
  place: Scope<Place> = :all,
  hour: Scope<Hour> = :all,
}

// Pupils read a rule to the letter, so it forbids an act only if all five of its words fit.
pub fn Rule.forbids(self, act: Act) -> Bool {
  claim result == every slot: Slot { @fits(act, slot) }

  @person.includes(act.person)
    and @spell.includes(act.spell)
    and @thing.includes(act.thing)
    and @place.includes(act.place)
    and @hour.includes(act.hour)
}

// The five places for a word in a rule, in the order in which they're read.
pub type Slot = person | spell | thing | place | hour

pub fn Rule.fits(self, act: Act, slot: Slot) -> Bool {
  match slot {
    :person => @person.includes(act.person)
    :spell => @spell.includes(act.spell)
    :thing => @thing.includes(act.thing)
    :place => @place.includes(act.place)
    :hour => @hour.includes(act.hour)
  }
}

// The narrowest rule against an act.
pub fn Rule.against(act: Act) -> Rule {
  claim every other: Act { result.forbids(other) == (other == act) }

  Rule {
    person: :only(act.person),
    spell: :only(act.spell),
    thing: :only(act.thing),
    place: :only(act.place),
    hour: :only(act.hour),
  }
}

// Whether this rule already forbids all that the other does.
pub fn Rule.covers(self, other: Rule) -> Bool {
  claim every act: Act {
    if result and other.forbids(act) { @forbids(act) }
  }

  Person.all.all(word => @person.includes(word) or not other.person.includes(word))
    and Spell.all.all(word => @spell.includes(word) or not other.spell.includes(word))
    and Thing.all.all(word => @thing.includes(word) or not other.thing.includes(word))
    and Place.all.all(word => @place.includes(word) or not other.place.includes(word))
    and Hour.all.all(word => @hour.includes(word) or not other.hour.includes(word))
}

// A rule with the number by which reports and teachers name it.
pub data Clause { key number: Int, rule: Rule }

// `clauses` has the rules that are in force. A number is never used again, even after a repeal.
pub type Rulebook { pub readonly clauses: List<Clause>, pub readonly next_number: Int }
  claim every clause in @clauses { clause.number < @next_number }
  claim every later in 0..@clauses.size {
    every earlier in 0..later { @clauses[earlier].number < @clauses[later].number }
  }

pub fn Rulebook.new() -> Rulebook { Rulebook { clauses: [], next_number: 1 } }

pub fn Rulebook.permits(self, act: Act) -> Bool {
  @clauses.all(clause => not clause.rule.forbids(act))
}

// The oldest rule in force that forbids the act.
pub fn Rulebook.objection(self, act: Act) -> Clause? {
  claim (result is none) == @permits(act)
  claim if result is some(clause) { @clauses.has(clause) and clause.rule.forbids(act) }

  @clauses.first_where(clause => clause.rule.forbids(act))
}

pub fn Rulebook.add(edit self, rule: Rule) {
  claim @clauses == old @clauses + [Clause { number: old @next_number, rule }]

  @clauses.push(Clause { number: @next_number, rule })
  @next_number += 1
}

pub fn Rulebook.repeal(edit self, numbers: [Int]) {
  claim @clauses == (old @clauses).filter(clause => not numbers.has(clause.number))
  claim @next_number == old @next_number

  @clauses.retain(clause => not numbers.has(clause.number))
}
