import ./games { book_of }
import ./rules { Rule }

const act = Act { person: :prefect, spell: :enlarge, thing: :pumpkin, place: :tower, hour: :dawn }

fn speech_against(rules: [Rule]) -> Text? { find_excuse(book_of(rules), act)?.speech(act) }

test "an excuse quotes the one word that doesn't fit" {
  expect speech_against([Rule { person: :only(:first_year) }])
    == "Rule 1 says ‘No first-year.’ I am a prefect."
  expect speech_against([Rule { spell: :only(:summon) }])
    == "Rule 1 says ‘summon.’ I merely cast Enlarge."
  expect speech_against([Rule { thing: :only(:newt) }])
    == "Rule 1 says ‘the newt.’ This was the pumpkin."
  expect speech_against([Rule { place: :all_but(:tower) }])
    == "Rule 1 says ‘outside the tower.’ We were in the tower."
  expect speech_against([Rule { hour: :only(:noon) }])
    == "Rule 1 says ‘at noon.’ It was dawn. I checked."
}

test "any quotation is a whole phrase from the rule's own sentence" (rule: Rule) {
  for slot in Slot.all {
    speech = Excuse { clause: Clause { number: 1, rule }, slot }.speech(act)
    quoted = speech.cut_text(".’").0.replace("Rule 1 says ‘", "")
    expect not quoted.is_empty() and wording.sentence(rule).contains(quoted)

    // These only join one phrase to the next.
    expect quoted.split(' ').list().filter(word => word is "may" | "cast" | "on") == []
  }
}

test "a rule that misses by two words needs no excuse" {
  expect speech_against([Rule { thing: :only(:newt), hour: :only(:noon) }]) is none
  expect speech_against([]) is none
}

test "the newest near miss is the one that's quoted" {
  rules = [Rule { place: :only(:library) }, Rule { hour: :only(:noon) }]
  expect speech_against(rules) == "Rule 2 says ‘at noon.’ It was dawn. I checked."
}

test "a quibble over the object beats a newer one over the spell" {
  rules = [Rule { thing: :only(:newt) }, Rule { spell: :only(:summon) }]
  expect speech_against(rules) == "Rule 1 says ‘the newt.’ This was the pumpkin."
}

test "a rule about some other prop is only quoted if it names the spell" {
  expect speech_against([Rule { thing: :only(:mirror) }]) is none
  expect speech_against([Rule { spell: :only(:enlarge), thing: :only(:mirror) }]) is not none
}
