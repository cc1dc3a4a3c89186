// What a rule forbids, and the book that the rules are kept in.
import json { Json }
import ./words { Act, Hour, Person, Place, Spell, Thing }

// What a rule says about one of an act's five words.
pub type Scope<T> = all | only(T) | all_but(T)
pub Scope<T: Json> is Json

pub fn Scope.includes<T: Equal>(self, word: T) -> Bool {
  match self {
    :all => true
    :only(named) => word == named
    :all_but(named) => word != named
  }
}

// Turns "the newt" into "anything but the newt", and back.
pub fn Scope.flipped<T: Copy>(self) -> Scope<T> {
  match self {
    :all => :all
    :only(named) => :all_but(named)
    :all_but(named) => :only(named)
  }
}

pub data Rule is Json {
  person: Scope<Person> = :all,
  spell: Scope<Spell> = :all,
  thing: Scope<Thing> = :all,
  place: Scope<Place> = :all,
  hour: Scope<Hour> = :all,
}

// Pupils read a rule to the letter, so it forbids an act only if all five of its words fit.
pub fn Rule.forbids(self, act: Act) -> Bool {
  claim result == every slot: Slot { @fits(act, slot) }

  @person.includes(act.person)
    and @spell.includes(act.spell)
    and @thing.includes(act.thing)
    and @place.includes(act.place)
    and @hour.includes(act.hour)
}

// The five places for a word in a rule, in the order in which they're read.
pub type Slot = person | spell | thing | place | hour

pub fn Rule.fits(self, act: Act, slot: Slot) -> Bool {
  match slot {
    :person => @person.includes(act.person)
    :spell => @spell.includes(act.spell)
    :thing => @thing.includes(act.thing)
    :place => @place.includes(act.place)
    :hour => @hour.includes(act.hour)
  }
}

// The narrowest rule against an act.
pub fn Rule.against(act: Act) -> Rule {
  claim every other: Act { result.forbids(other) == (other == act) }

  Rule {
    person: :only(act.person),
    spell: :only(act.spell),
    thing: :only(act.thing),
    place: :only(act.place),
    hour: :only(act.hour),
  }
}

// Whether this rule already forbids all that the other does.
pub fn Rule.covers(self, other: Rule) -> Bool {
  claim result == every act: Act {
    if other.forbids(act) { @forbids(act) }
  }

  proof each_word_counts(other)

  Person.all.all(word => @person.includes(word) or not other.person.includes(word))
    and Spell.all.all(word => @spell.includes(word) or not other.spell.includes(word))
    and Thing.all.all(word => @thing.includes(word) or not other.thing.includes(word))
    and Place.all.all(word => @place.includes(word) or not other.place.includes(word))
    and Hour.all.all(word => @hour.includes(word) or not other.hour.includes(word))
}

// Each word that a rule catches is in some act that it forbids, so rules compare word by word.
proof fn each_word_counts(rule: Rule) {
  spec act = forbidden_act(rule)
  claim every person: Person {
    rule.forbids(Act { ..act, person }) == rule.person.includes(person)
  }

  claim every spell: Spell {
    rule.forbids(Act { ..act, spell }) == rule.spell.includes(spell)
  }

  claim every thing: Thing {
    rule.forbids(Act { ..act, thing }) == rule.thing.includes(thing)
  }

  claim every place: Place {
    rule.forbids(Act { ..act, place }) == rule.place.includes(place)
  }

  claim every hour: Hour {
    rule.forbids(Act { ..act, hour }) == rule.hour.includes(hour)
  }
}

// Every rule forbids something.
spec fn forbidden_act(rule: Rule) -> Act {
  claim rule.forbids(result)

  Act {
    person: caught_word(rule.person, :first_year, :prefect),
    spell: caught_word(rule.spell, :enlarge, :summon),
    thing: caught_word(rule.thing, :newt, :teapot),
    place: caught_word(rule.place, :classroom, :library),
    hour: caught_word(rule.hour, :midnight, :dawn),
  }
}

spec fn caught_word<T: Equal>(scope: Scope<T>, usual: T, spare: T) -> T {
  match scope {
    :only(named) => named
    :all_but(named) if named == usual => spare
    else => usual
  }
}

// A rule with the number by which reports and teachers name it.
pub data Clause { key number: Int, rule: Rule }

// `clauses` has the rules that are in force. A number is never used again, even after a repeal.
pub type Rulebook { pub readonly clauses: List<Clause>, pub readonly next_number: Int }
  claim every clause in @clauses { clause.number < @next_number }
  claim every later in 0..@clauses.size {
    every earlier in 0..later { @clauses[earlier].number < @clauses[later].number }
  }

pub fn Rulebook.new() -> Rulebook { Rulebook { clauses: [], next_number: 1 } }

pub fn Rulebook.permits(self, act: Act) -> Bool {
  claim result == every clause in @clauses { not clause.rule.forbids(act) }

  @clauses.all(clause => not clause.rule.forbids(act))
}

// A rule that's staying in force, and leaves the draft with nothing to add.
pub fn Rulebook.duplicate_of(self, draft: Rule, repeals: [Int]) -> Clause? {
  claim if result is some(clause) { @clauses.has(clause) and makes_idle(clause, draft, repeals) }
  claim (result is none) == every clause in @clauses { not makes_idle(clause, draft, repeals) }

  @clauses.first_where(clause => not repeals.has(clause.number) and clause.rule.covers(draft))
}

spec fn makes_idle(clause: Clause, draft: Rule, repeals: [Int]) -> Bool {
  not repeals.has(clause.number) and every act: Act {
    if draft.forbids(act) { clause.rule.forbids(act) }
  }
}

pub fn Rulebook.add(edit self, rule: Rule) {
  claim @clauses == old @clauses + [Clause { number: old @next_number, rule }]
  claim @next_number == old @next_number + 1

  @clauses.push(Clause { number: @next_number, rule })
  @next_number += 1
}

pub fn Rulebook.repeal(edit self, numbers: [Int]) {
  claim @clauses == (old @clauses).filter(clause => not numbers.has(clause.number))
  claim @next_number == old @next_number

  @clauses.retain(clause => not numbers.has(clause.number))
}
