import test_tabs { css, open_tab, wait }
import ./games { careful_term, complacent_year, cunning_term, good_year, idle_term, tyrants_term }
import ./playing { open_after, play_evening, saved_text, sleep_on_it, start_again }
import ./reading { inspections, picture, report_title, stored_year }
import ./rules { Rule }
import ./year { Decision }

with test_tabs

test "after the twelfth day, the handbook takes the desk's place" {
  tab = open_after(careful_term()[..11])
  expect not tab.is_visible("The School Handbook")
  sleep_on_it(tab, "No new rule tonight")
  expect tab.is_visible("The School Handbook") and not tab.is_visible("No new rule tonight")
  expect inspections(tab) == [["Outstanding", "9", "80 of 80", "an ice cream van"]]
  expect tab.count(css(".wording")) == 9
  expect tab.texts(css(".wording"))[3]
    == "Nobody but a teacher may undo the teapot anywhere at any hour."
  expect tab.texts(css(".history"))[3] == "Written after the Teapot Conspiracy."
}

test "a repealed rule stays in the handbook, struck out, and is copied with its history" {
  tab = open_after(tyrants_term()[..2] + [Decision { repeals: [1] }] + idle_term()[..9])
  expect tab.count(css(".repealed")) == 1
  tab.click("Copy as text")
  expect tab.copied() == """
    ONE MORE SCHOOL RULE: THE HANDBOOK
    Autumn term
    Inspector’s verdict: Requires improvement
    Gold stars: 0. Lessons held: 70 of 80. The newt is the size of a blue whale.

    1. Nobody may cast any spell on anything anywhere at any hour. (Written after a Perfectly Ordinary Enlargement. Blamed for 10 lost lessons. Repealed from day 3.)
    """
}

test "a head teacher who wrote nothing gets a blank handbook, and can try again" {
  tab = open_after(idle_term())
  expect tab.is_visible("This page is intentionally left blank. So are the others.")
  expect inspections(tab) == [["A newt with a school attached", "0", "80 of 80", "the school"]]
  start_again(tab)
  expect tab.is_visible("Pin up Rule 1")
}

test "a school without lessons gets the same comment, whether or not it was quiet" {
  (rule, newt) = each((Rule { spell: :all_but(:enlarge) }, "the school"), (Rule {}, "a sofa"))
  tab = open_after([Decision { rule }] + idle_term()[..11])
  expect inspections(tab) == [["Not technically a school", "0", "0 of 80", newt]]
  expect tab.has_text(
    css(".inspection"),
    "The inspector counted more lessons canceled than held, and wonders what the building is for.",
  )
}

test "a term that requires improvement has a comment about that term alone" {
  ban = Rule { spell: :only(:enlarge) }
  comment = "Whenever the newt was stopped this term, so was a lesson."
  tab = open_after(careful_term() + [Decision { rule: ban, repeals: [1] }] + idle_term()[..11])
  expect inspections(tab) == [
    ["Outstanding", "9", "80 of 80", "an ice cream van"],
    ["Requires improvement", "0", "57 of 108", "a sofa"],
  ]

  expect tab.texts(css(".comment")) == [
    "The rules are watertight, and so is the newt. Miss Quibble has asked for a lawyer for Christmas.",
    comment,
  ]

  autumn = open_after([Decision { rule: ban }] + idle_term()[..11])
  expect inspections(autumn) == [["Requires improvement", "0", "44 of 80", "a school bus"]]
  expect autumn.texts(css(".comment")) == [comment]
}

test "a whole term can be played with the tiles alone" {
  evenings: List<List<Text>> = [
    ["Any person", "Enlarge", "Newt", "Any place", "Any hour"],
    ["Any person", "Summon", "Pumpkin", "Kitchen", "All but this place", "Any hour"],
    ["Any person", "Summon", "Newt", "Tower", "All but this place", "Any hour"],
    ["Teacher", "All but this person", "Undo", "Any object", "Any place", "Any hour"],
    ["Any person", "Any spell", "Mirror", "Library", "All but this place", "Any hour"],
    [],
    ["Teacher", "All but this person", "Shrink", "Any object", "Any place", "Any hour"],
    [],
    ["Any person", "Any spell", "Mortarboard", "Any place", "Any hour"],
    [],
    [],
    [],
  ]

  tab = open_tab("/")
  for tiles in evenings {
    for tile in tiles { tab.click(tile) }
    if tiles.is_empty() { tab.click("No new rule tonight") } else { tab.click(css(".pin")) }
    wait(1300ms)
  }

  // The last rule cancels Deportment four times, and the fourth cancels History twice.
  expect inspections(tab) == [["Good", "5", "74 of 80", "an ice cream van"]]
  expect tab.texts(css(".comment")) == ["Learning takes place, often around the newt."]
}

test "nine stars can be earned at the desk" {
  tab = open_tab("/")
  for decision in careful_term() { play_evening(tab, decision) }
  expect tab.texts(css(".score")) == ["9 stars"]
  expect inspections(tab) == [["Outstanding", "9", "80 of 80", "an ice cream van"]]

  // So the tests that start from a saved careful term start from one that a player could have.
  expect stored_year(tab) == saved_text(careful_term())
}

test "the memo's ten stars can be earned at the desk too" {
  tab = open_tab("/")
  expect tab.has_text(css(".memo"), "Ten stars can be done in autumn.")
  expect tab.has_text(css(".memo"), "The year has three terms")
  for decision in cunning_term() { play_evening(tab, decision) }
  expect inspections(tab) == [["Outstanding", "10", "80 of 80", "a rhinoceros"]]
}

test "the good year's handbook has three verdicts, and then all their rules" {
  tab = open_after(good_year())
  expect report_title(tab)[0] == "Incident report · summer 12"
  expect inspections(tab) == [
    ["Outstanding", "9", "80 of 80", "an ice cream van"],
    ["Outstanding", "9", "108 of 108", "an ice cream van"],
    ["Outstanding", "11", "108 of 108", "a grand piano"],
  ]

  expect tab.texts(css(".numeral")) == List.filled_by(21, i => "§ {i + 1}")
  expect tab.has_text(css(".handbook li:nth-child(5)"), "Repealed from spring 1.")
  expect tab.has_text(css(".handbook li:nth-child(12)"), "Repealed from summer 10.")
}

test "Miss Quibble only leaves to study law in summer" {
  expect open_after(good_year()).texts(css(".comment")) == [
    "The rules are watertight, and so is the newt. Miss Quibble has asked for a lawyer for Christmas.",
    "The rules are watertight, and so is the newt. Miss Quibble has been seen revising.",
    "The rules are watertight, and so is the newt. Miss Quibble has left to study law.",
  ]
}

test "the copied handbook has each finished term's verdict and figures" {
  tab = open_after(complacent_year())
  tab.click("Copy as text")
  expect (tab.copied() else "").starts_with("""
    ONE MORE SCHOOL RULE: THE HANDBOOK
    Autumn term
    Inspector’s verdict: Outstanding
    Gold stars: 9. Lessons held: 80 of 80. The newt is the size of an ice cream van.

    Spring term
    Inspector’s verdict: A newt with a school attached
    Gold stars: 0. Lessons held: 78 of 108. The newt is the size of the school.

    Summer term
    Inspector’s verdict: Not technically a school
    Gold stars: 0. Lessons held: 48 of 108. The newt is the size of a tennis court.

    1. Nobody may enlarge the newt
    """)
}

test "a head teacher who is a day late with each rule is satisfactory" {
  (mirror, shrink) = (careful_term()[4], careful_term()[6])
  tab = open_after(careful_term()[..4])
  for decision in [Decision {}, mirror, Decision {}, shrink] + idle_term()[..4] {
    play_evening(tab, decision)
  }

  expect inspections(tab) == [["Satisfactory", "3", "80 of 80", "a tennis court"]]
  expect tab.texts(css(".comment"))
    == ["Order was achieved at least once. The inspector was told that he had just missed it."]
  expect tab.texts(css(".history"))[4..]
    == ["Written after the Unpleasantness with the Mirror.", "Written after the Measuring Scandal."]
}

test "the Excessive Apology makes the newt tiny, and is remembered in the handbook" {
  // The first evening's desk has no tile for the ruler, so that rule comes from a saved year.
  tab = open_after([Decision { rule: Rule { thing: :only(:ruler) } }])
  play_evening(tab, Decision { rule: Rule { spell: :only(:enlarge) } })
  for _ in 3..=7 { play_evening(tab, Decision {}) }
  tab.click("Show step 1")
  expect picture(tab) == "The school at midnight. The newt is in the classroom, and is tiny."

  play_evening(tab, Decision { rule: Rule { spell: :only(:shrink) } })
  for _ in 9..=12 { play_evening(tab, Decision {}) }
  expect tab.texts(css(".history"))[2]
    == "Written after the Excessive Apology. Blamed for 5 lost lessons."
}
