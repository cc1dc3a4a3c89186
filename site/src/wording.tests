test "a rule reads as a sentence, whichever way its words are chosen" {
  expect sentence(Rule {}) == "Nobody may cast any spell on anything anywhere at any hour."

  narrow = Rule {
    person: :only(:first_year),
    spell: :only(:shrink),
    thing: :only(:ruler),
    place: :only(:tower),
    hour: :only(:dusk),
  }

  expect sentence(narrow) == "No first-year may shrink the ruler in the tower at dusk."

  exceptions = Rule {
    person: :all_but(:ghost),
    spell: :all_but(:undo),
    thing: :all_but(:clock),
    place: :all_but(:library),
    hour: :all_but(:noon),
  }

  expect sentence(exceptions)
    == "Nobody but a ghost may cast any spell but Undo on anything but the clock outside the library at any hour but noon."
}

test "different rules never read the same" (first: Rule, second: Rule) {
  expect (sentence(first) == sentence(second)) == (first == second)
}

test "a lesson's need names all five words" {
  act = Act { person: :prefect, spell: :summon, thing: :teapot, place: :tower, hour: :midnight }
  expect requirement(act) == "a prefect to summon the teapot in the tower at midnight"
}
