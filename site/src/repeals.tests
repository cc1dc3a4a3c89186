// Repealing, keeping and amending the rules in force.
import test_tabs { css }
import ./games { careful_term, tyrants_term }
import ./playing { open_after, sleep_on_it }

with test_tabs

test "a repeal takes effect the next day" {
  tab = open_after(tyrants_term()[..1])
  tab.click("Rules in force (1)")
  tab.click("Repeal Rule 1")
  expect tab.is_visible("To be repealed tonight: Rule 1") and tab.is_visible("5 lessons canceled")
  sleep_on_it(tab, "No new rule tonight")
  expect tab.is_visible("There are no rules. The school is run on trust.")
  expect tab.count(css(".cancellations li")) == 0 and tab.count(css(".repeals")) == 0
}

test "a repeal can be thought better of" {
  tab = open_after(careful_term()[..3])
  tab.click("Rules in force (3)")
  for button in ["Repeal Rule 3", "Repeal Rule 1", "Repeal Rule 2", "Keep Rule 2"] {
    tab.click(button)
  }

  expect tab.is_visible("To be repealed tonight: Rule 1, Rule 3")
  sleep_on_it(tab, "No new rule tonight")
  expect tab.texts(css(".clause"))
    == ["Rule 2. Nobody may summon the pumpkin outside the kitchen at any hour."]
}

test "amending a rule replaces it with a new one, which may be narrower" {
  tab = open_after(tyrants_term()[..1])
  expect tab.is_disabled("Pin up Rule 2")
  tab.click("Rules in force (1)")
  tab.click("Amend Rule 1")
  tab.click("Newt")
  sleep_on_it(tab, "Pin up Rule 2")
  expect tab.texts(css(".clause"))
    == ["Rule 2. Nobody may cast any spell on the newt anywhere at any hour."]
}
