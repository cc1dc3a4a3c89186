// When the handbook is on the page, the rules that it lists, and the text that it copies.
import test_tabs { css, wait }
import ./games { careful_term, complacent_year, good_year, idle_term, tyrants_term }
import ./playing { open_after, play_evening, sleep_on_it, start_again }
import ./reading { inspections, picture, report_title, something_has_focus }
import ./rules { Rule }
import ./year { Decision }

with test_tabs

test "after the twelfth day, the handbook takes the desk's place" {
  tab = open_after(careful_term()[..11])
  expect not tab.is_visible("The School Handbook")
  sleep_on_it(tab, "No new rule tonight")
  expect tab.is_visible("The School Handbook") and not tab.is_visible("No new rule tonight")
  expect inspections(tab) == [["Outstanding", "9", "80 of 80", "an ice cream van"]]
  expect tab.count(css(".wording")) == 9
  expect tab.texts(css(".wording"))[3]
    == "Nobody but a teacher may undo the teapot anywhere at any hour."
  expect tab.texts(css(".history"))[3] == "Written after the Teapot Conspiracy."
}

test "a repealed rule stays in the handbook, struck out, and is copied with its history" {
  tab = open_after(tyrants_term()[..2] + [Decision { repeals: [1] }] + idle_term()[..9])
  expect tab.count(css(".repealed")) == 1
  tab.click("Copy as text")
  expect tab.copied() == """
    ONE MORE SCHOOL RULE: THE HANDBOOK
    Autumn term
    Inspector’s verdict: Requires improvement
    Gold stars: 0. Lessons held: 70 of 80. The newt is the size of a blue whale.

    1. Nobody may cast any spell on anything anywhere at any hour. (Written after a Perfectly Ordinary Enlargement. Blamed for 10 lost lessons. Repealed from day 3.)
    """
}

test "a head teacher who wrote nothing gets a blank handbook, and can start again" {
  tab = open_after(idle_term())
  expect tab.is_visible("This page is intentionally left blank. So are the others.")
  expect inspections(tab) == [["A newt with a school attached", "0", "80 of 80", "the school"]]
  start_again(tab)
  expect tab.is_visible("Pin up Rule 1")
}

test "the good year's handbook has three verdicts, and then all their rules" {
  tab = open_after(good_year())
  expect report_title(tab)[0] == "Incident report · summer 12"
  expect inspections(tab) == [
    ["Outstanding", "9", "80 of 80", "an ice cream van"],
    ["Outstanding", "9", "108 of 108", "an ice cream van"],
    ["Outstanding", "11", "108 of 108", "a grand piano"],
  ]

  expect tab.texts(css(".numeral")) == List.filled_by(21, i => "§ {i + 1}")
  expect tab.has_text(css(".handbook li:nth-child(5)"), "Repealed from spring 1.")
  expect tab.has_text(css(".handbook li:nth-child(12)"), "Repealed from summer 10.")
}

test "the Excessive Apology makes the newt tiny, and is remembered in the handbook" {
  // The first evening's desk has no tile for the ruler, so that rule comes from a saved year.
  tab = open_after([Decision { rule: Rule { thing: :only(:ruler) } }])
  play_evening(tab, Decision { rule: Rule { spell: :only(:enlarge) } })
  for _ in 3..=7 { play_evening(tab, Decision {}) }
  tab.click("Show step 1")
  expect picture(tab) == "The school at midnight. The newt is in the classroom, and is tiny."

  play_evening(tab, Decision { rule: Rule { spell: :only(:shrink) } })
  for _ in 9..=12 { play_evening(tab, Decision {}) }
  expect tab.texts(css(".history"))[2]
    == "Written after the Excessive Apology. Blamed for 5 lost lessons."
}

test "the copied handbook has each finished term's verdict and figures" {
  tab = open_after(complacent_year())
  tab.click("Copy as text")
  expect (tab.copied() else "").starts_with("""
    ONE MORE SCHOOL RULE: THE HANDBOOK
    Autumn term
    Inspector’s verdict: Outstanding
    Gold stars: 9. Lessons held: 80 of 80. The newt is the size of an ice cream van.

    Spring term
    Inspector’s verdict: A newt with a school attached
    Gold stars: 0. Lessons held: 78 of 108. The newt is the size of the school.

    Summer term
    Inspector’s verdict: Not technically a school
    Gold stars: 0. Lessons held: 48 of 108. The newt is the size of a tennis court.

    1. Nobody may enlarge the newt
    """)
}

test "the handbook can be opened in spring, and stands as at autumn's verdict" {
  tab = open_after(good_year()[..17])
  tab.click("Tower")
  draft = tab.texts(css(".draft"))
  tab.click("Handbook")
  expect tab.texts(css(".inspection > .eyebrow")) == ["Autumn term · the inspector’s verdict"]
  expect tab.texts(css(".numeral")) == List.filled_by(9, i => "§ {i + 1}")
  expect tab.count(css(".repealed")) == 0

  tab.click("Copy as text")
  copied = tab.copied() else ""
  expect copied.lines().size == 5 + 9 and not copied.contains("Repealed")

  tab.click("Back to the desk")
  expect tab.texts(css(".draft")) == draft
  tab.click("Handbook")
  start_again(tab)
  expect report_title(tab)[0] == "Incident report · before term"
  expect tab.is_visible("Rules in force (0)")
  expect not tab.is_visible("Handbook") and not tab.is_visible("The School Handbook")
}

test "having gone back to the desk doesn't skip the next verdict" {
  tab = open_after(good_year()[..23])
  for button in ["Handbook", "Back to the desk"] { tab.click(button) }
  sleep_on_it(tab, "No new rule tonight")
  expect tab.is_visible("Go on to summer")
}

test "a handbook that's opened overnight gives way to the desk in the morning" {
  tab = open_after(good_year()[..17])
  for button in ["No new rule tonight", "Handbook"] { tab.click(button) }
  expect tab.is_visible("The School Handbook") and tab.count(css(".desk")) == 0
  wait(1300ms)
  expect not tab.is_visible("The School Handbook")
  expect tab.texts(css(".desk h2")) == ["Rule 15 · your draft for spring 7"]
  expect report_title(tab)[0] == "Incident report · spring 6"
  expect something_has_focus(tab)
}
