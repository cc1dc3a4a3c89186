// The inspector's verdict, comment and figures, for terms that are played in different ways.
import test_tabs { css, open_tab, wait }
import ./games { careful_term, good_year, idle_term }
import ./playing { open_after, play_evening, saved_text }
import ./reading { inspections, stored_year }
import ./rules { Rule }
import ./year { Decision }

with test_tabs

test "a school without lessons gets the same comment, whether or not it was quiet" {
  (rule, newt) = each((Rule { spell: :all_but(:enlarge) }, "the school"), (Rule {}, "a sofa"))
  tab = open_after([Decision { rule }] + idle_term()[..11])
  expect inspections(tab) == [["Not technically a school", "0", "0 of 80", newt]]
  expect tab.has_text(
    css(".inspection"),
    "The inspector counted more lessons canceled than held, and wonders what the building is for.",
  )
}

test "a term with no quiet day is a newt with a school attached" {
  tab = open_after(idle_term())
  expect inspections(tab) == [["A newt with a school attached", "0", "80 of 80", "the school"]]
  expect tab.texts(css(".comment")) == [
    "The pupils show a remarkable grasp of the rules. The inspector thanks the newt for having him.",
  ]
}

test "the rules are watertight by the term's stars, even once they've all been repealed" {
  tab = open_after(careful_term()[..11] + [Decision { repeals: List.filled_by(9, i => i + 1) }])
  expect tab.is_visible("No rule was broken, as the school had none.")
  expect inspections(tab) == [["Outstanding", "8", "80 of 80", "a woolly mammoth"]]
  expect tab.has_text(css(".comment"), "The rules are watertight")
}

test "a term that requires improvement has a comment about that term alone" {
  ban = Rule { spell: :only(:enlarge) }
  comment = "Whenever the newt was stopped this term, so was a lesson."
  tab = open_after(careful_term() + [Decision { rule: ban, repeals: [1] }] + idle_term()[..11])
  expect inspections(tab) == [
    ["Outstanding", "9", "80 of 80", "an ice cream van"],
    ["Requires improvement", "0", "57 of 108", "a sofa"],
  ]

  expect tab.texts(css(".comment")) == [
    "The rules are watertight, and so is the newt. Miss Quibble has asked for a lawyer for Christmas.",
    comment,
  ]

  autumn = open_after([Decision { rule: ban }] + idle_term()[..11])
  expect inspections(autumn) == [["Requires improvement", "0", "44 of 80", "a school bus"]]
  expect autumn.texts(css(".comment")) == [comment]
}

test "a whole term can be played with the tiles alone" {
  evenings: List<List<Text>> = [
    ["Any person", "Enlarge", "Newt", "Any place", "Any hour"],
    ["Any person", "Summon", "Pumpkin", "Kitchen", "All but this place", "Any hour"],
    ["Any person", "Summon", "Newt", "Tower", "All but this place", "Any hour"],
    ["Teacher", "All but this person", "Undo", "Any object", "Any place", "Any hour"],
    ["Any person", "Any spell", "Mirror", "Library", "All but this place", "Any hour"],
    [],
    ["Teacher", "All but this person", "Shrink", "Any object", "Any place", "Any hour"],
    [],
    ["Any person", "Any spell", "Mortarboard", "Any place", "Any hour"],
    [],
    [],
    [],
  ]

  tab = open_tab("/")
  for tiles in evenings {
    for tile in tiles { tab.click(tile) }
    if tiles.is_empty() { tab.click("No new rule tonight") } else { tab.click(css(".pin")) }
    wait(1300ms)
  }

  // The last rule cancels Deportment four times, and the fourth cancels History twice.
  expect inspections(tab) == [["Good", "5", "74 of 80", "an ice cream van"]]
  expect tab.texts(css(".comment")) == ["Learning takes place, often around the newt."]
}

test "nine stars can be earned at the desk" {
  tab = open_tab("/")
  for decision in careful_term() { play_evening(tab, decision) }
  expect tab.texts(css(".score")) == ["9 stars"]
  expect inspections(tab) == [["Outstanding", "9", "80 of 80", "an ice cream van"]]

  // So the tests that start from a saved careful term start from one that a player could have.
  expect stored_year(tab) == saved_text(careful_term())
}

test "Miss Quibble only leaves to study law in summer" {
  expect open_after(good_year()).texts(css(".comment")) == [
    "The rules are watertight, and so is the newt. Miss Quibble has asked for a lawyer for Christmas.",
    "The rules are watertight, and so is the newt. Miss Quibble has been seen revising.",
    "The rules are watertight, and so is the newt. Miss Quibble has left to study law.",
  ]
}

test "a head teacher who is a day late with each rule is satisfactory" {
  (mirror, shrink) = (careful_term()[4], careful_term()[6])
  tab = open_after(careful_term()[..4])
  for decision in [Decision {}, mirror, Decision {}, shrink] + idle_term()[..4] {
    play_evening(tab, decision)
  }

  expect inspections(tab) == [["Satisfactory", "3", "80 of 80", "a tennis court"]]
  expect tab.texts(css(".comment"))
    == ["Order was achieved at least once. The inspector was told that he had just missed it."]
  expect tab.texts(css(".history"))[4..]
    == ["Written after the Unpleasantness with the Mirror.", "Written after the Measuring Scandal."]
}
