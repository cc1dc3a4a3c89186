// Tabs that hear each other share one year and one desk. catching_up.tests has those that don't.
import test_tabs { css, open_tab, wait }
import ./games { careful_term, good_year }
import ./playing { open_after, sleep_on_it, square, try_again_from }
import ./reading { desk_lines, report_title }

with test_tabs

test "tabs share a draft, which is dropped when one of them moves on a day" {
  (first, second) = (open_tab("/"), open_tab("/"))
  first.click("Tower")
  expect second.texts(css(".draft .slot-place")) == ["in the tower"]
  second.click("Classroom")
  sleep_on_it(second, "Pin up Rule 1")
  expect first.texts(css(".draft"))
    == ["No first-year may enlarge the newt in the classroom at dawn."]
}

test "a second tab that goes to bed in the first's night decides the next evening" {
  (first, second) = (open_tab("/"), open_tab("/"))
  first.click("Pin up Rule 1")
  expect report_title(first)[0] == "Incident report · before term"
  expect report_title(second)[0] == "Incident report · day 1"
  second.click("Pin up Rule 2")
  wait(5s)
  for tab in [first, second] {
    expect report_title(tab)[0] == "Incident report · day 2"
    expect tab.is_visible("Rules in force (2)")
  }
}

test "another tab keeps the handbook until the night, and then follows into spring" {
  (first, second) = (open_after(careful_term()), open_tab("/"))
  first.click("Go on to spring")
  first.click("Tower")
  expect second.is_visible("Go on to spring") and first.count(css(".desk")) == 1
  sleep_on_it(first, "No new rule tonight")
  expect second.texts(css(".desk h2")) == ["Rule 10 · your draft for spring 2"]
}

test "another tab follows Try again to the same evening and desk, even out of its own night" {
  (first, second) = (open_after(good_year()[..17]), open_tab("/"))
  second.click(each(square(16), "Handbook", "No new rule tonight"))
  try_again_from(first, 15)
  for _ in 0..2 {
    expect report_title(second)[0] == "Incident report · spring 3"
    expect desk_lines(second) == desk_lines(first) and second.is_enabled("Pin up Rule 13")
    wait(2s)
  }
}
