// The memo tells a new player how to play, and what it says is true.
import test_tabs { css, open_tab }
import ./games { cunning_term }
import ./playing { play_evening, sleep_on_it }
import ./reading { inspections }

with test_tabs

test "the memo is on the page until the first night, and can be asked for after that" {
  tab = open_tab("/")
  expect tab.count(css(".memo")) == 1
  sleep_on_it(tab, "Pin up Rule 1")
  expect tab.count(css(".memo")) == 0
  tab.click("How to play")
  expect tab.is_visible("The pupils never break a rule.")
  tab.click("Noted")
  expect tab.count(css(".memo")) == 0
}

test "the memo mentions trying again" {
  expect open_tab("/").has_text(css(".memo"), "Try again from here")
}

test "the memo's ten stars can be earned at the desk" {
  tab = open_tab("/")
  expect tab.has_text(css(".memo"), "Ten stars can be done in autumn.")
  expect tab.has_text(css(".memo"), "The year has three terms")
  for decision in cunning_term() { play_evening(tab, decision) }
  expect inspections(tab) == [["Outstanding", "10", "80 of 80", "a rhinoceros"]]
}
