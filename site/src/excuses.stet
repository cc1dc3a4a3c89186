// The pupils' side of the argument: which rule nearly caught them, and the one word that let them
// off.
import ./rules { Clause, Rulebook, Slot }
import ./wording
import ./words { Act }

pub data Excuse { clause: Clause, slot: Slot }

// Picks the newest rule that misses the act by just one word, since that's the one that stings.
pub fn find_excuse(book: Rulebook, act: Act) -> Excuse? {
  claim if result is some(excuse) {
    book.clauses.has(excuse.clause)
      and every slot: Slot { excuse.clause.rule.fits(act, slot) == (slot != excuse.slot) }
  }

  for clause in reverse book.clauses {
    if Slot.all.filter(slot => not clause.rule.fits(act, slot)) is [slot] {
      return Excuse { clause, slot }
    }
  }

  none
}

pub fn Excuse.speech(self, act: Act) -> Text {
  quoted = wording.phrase(@clause.rule, @slot)
  "Rule {@clause.number} says ‘{quoted}.’ {retort(act, @slot)}"
}

fn retort(act: Act, slot: Slot) -> Text {
  match slot {
    :person if act.person == :teacher => "I was a teacher at the time."
    :person => "I am {act.person.phrase}."
    :spell => "I merely cast {act.spell.label}."
    :thing if act.thing == :teapot => "Anyone could see it was a teapot."
    :thing => "This was the {act.thing.name}."
    :place => "We were in the {act.place.name}."
    :hour => "It was {act.hour.name}. I checked."
  }
}
