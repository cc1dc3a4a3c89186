// The pupils' side of the argument: which rule nearly caught them, and the one word that let them
// off.
import ./rules { Clause, Rulebook, Slot }
import ./wording
import ./words { Act, Hour }

pub data Excuse { clause: Clause, slot: Slot }

// Of the rules that miss the act by just one word, picks the pettiest, and then the newest.
pub fn find_excuse(book: Rulebook, act: Act) -> Excuse? {
  claim if result is some(excuse) { book.clauses.has(excuse.clause) and is_quotable(excuse, act) }

  // If the pupils have an excuse, they give it or a better one.
  claim every clause in book.clauses {
    every slot: Slot {
      other = Excuse { clause, slot }
      if is_quotable(other, act) { result is some(excuse) and not is_better(other, excuse) }
    }
  }

  excuses = book.clauses.filter_map(clause => near_miss(clause, act))
  excuses.filter(is_to_the_point).max_by(excuse => (pettiness(excuse.slot), excuse.clause.number))
}

spec fn is_near_miss(excuse: Excuse, act: Act) -> Bool {
  every slot: Slot { excuse.clause.rule.fits(act, slot) == (slot != excuse.slot) }
}

// The only near miss to pass over is a ban on every spell on some other prop.
spec fn is_quotable(excuse: Excuse, act: Act) -> Bool {
  rule = excuse.clause.rule
  bans_a_prop = rule.spell == :all and rule.thing is :only(thing) and thing != :newt
  is_near_miss(excuse, act) and not (excuse.slot == :thing and bans_a_prop)
}

spec fn is_better(excuse: Excuse, other: Excuse) -> Bool {
  (mine, theirs) = (pettiness(excuse.slot), pettiness(other.slot))
  mine > theirs or (mine == theirs and excuse.clause.number > other.clause.number)
}

fn near_miss(clause: Clause, act: Act) -> Excuse? {
  claim if result is some(excuse) { excuse.clause == clause and is_near_miss(excuse, act) }
  claim every slot: Slot {
    if is_near_miss(Excuse { clause, slot }, act) { result == Excuse { clause, slot } }
  }

  [slot] = Slot.all.filter(slot => not clause.rule.fits(act, slot)) else return none
  Excuse { clause, slot }
}

// Nobody supposes that a rule which is all about the mirror might have covered the pumpkin.
fn is_to_the_point(excuse: Excuse) -> Bool {
  rule = excuse.clause.rule
  excuse.slot != :thing or rule.spell != :all or rule.thing is :only(:newt) | :all_but(_)
}

table pettiness(slot: Slot) -> Int {
  :spell                     => 0
  :thing                     => 1
  :person or :place or :hour => 2
}

pub fn Excuse.speech(self, act: Act) -> Text {
  quoted = wording.quotation(@clause.rule, @slot)
  "Rule {@clause.number} says ‘{quoted}.’ {retort(act, @slot)}"
}

fn retort(act: Act, slot: Slot) -> Text {
  match slot {
    :person if act.person == :teacher => "I was a teacher at the time."
    :person => "I am {act.person.phrase}."
    :spell => "I merely cast {act.spell.label}."
    :thing if act.thing == :teapot => "Anyone could see it was a teapot."
    :thing => "This was the {act.thing.name}."
    :place => "We were in the {act.place.name}."
    :hour => "It was {act.hour.name}. {evidence(act.hour)}"
  }
}

table evidence(hour: Hour) -> Str {
  :midnight => "An owl will confirm it."
  :dawn     => "I checked."
  :noon     => "Ask anyone."
  :teatime  => "There were buns."
  :dusk     => "There were bats."
}
