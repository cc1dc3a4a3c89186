// Puts rules and acts into English.
import ./rules { Rule, Slot }
import ./words { Act }

// The part of a rule's sentence that one of its five words makes.
pub fn phrase(rule: Rule, slot: Slot) -> Text {
  words = quotation(rule, slot)
  if slot == :spell and rule.spell is not :only(_) { "cast {words} on" } else { words }
}

// That part as it's quoted by itself.
pub fn quotation(rule: Rule, slot: Slot) -> Text {
  match slot {
    :person => match rule.person {
      :all => "Nobody"
      :only(person) => "No {person.label.lower_ascii()}"
      :all_but(person) => "Nobody but {person.phrase}"
    }
    :spell => match rule.spell {
      :all => "any spell"
      :only(spell) => spell.name
      :all_but(spell) => "any spell but {spell.label}"
    }
    :thing => match rule.thing {
      :all => "anything"
      :only(thing) => "the {thing.name}"
      :all_but(thing) => "anything but the {thing.name}"
    }
    :place => match rule.place {
      :all => "anywhere"
      :only(place) => "in the {place.name}"
      :all_but(place) => "outside the {place.name}"
    }
    :hour => match rule.hour {
      :all => "at any hour"
      :only(hour) => "at {hour.name}"
      :all_but(hour) => "at any hour but {hour.name}"
    }
  }
}

pub fn sentence(rule: Rule) -> Text {
  rest = Slot.all[1..].map(slot => phrase(rule, slot))
  "{phrase(rule, :person)} may {rest.join(" ")}."
}

// One of an act's five words, as it appears in a sentence.
pub fn word(act: Act, slot: Slot) -> Text {
  match slot {
    :person => act.person.phrase
    :spell => act.spell.name
    :thing => "the {act.thing.name}"
    :place => "in the {act.place.name}"
    :hour => "at {act.hour.name}"
  }
}

// Reads on from "It needs", as in "a prefect to summon the teapot in the tower at midnight".
pub fn requirement(act: Act) -> Text {
  rest = Slot.all[1..].map(slot => word(act, slot))
  "{word(act, :person)} to {rest.join(" ")}"
}
