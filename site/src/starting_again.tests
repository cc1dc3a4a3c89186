// Start again asks first, and goes back to before autumn with a clear desk.
import test_tabs { css, open_tab, wait }
import ./games { careful_term }
import ./playing { open_after, pick_day, start_again }
import ./reading { report_title }

with test_tabs

test "starting again asks first, and then clears the desk too" {
  tab = open_after(careful_term()[..2])
  tab.click("Tower")
  tab.click("Start again")
  tab.click("Cancel")
  expect report_title(tab)[0] == "Incident report · day 2"
  pick_day(tab, 1)
  start_again(tab)
  expect report_title(tab)[0] == "Incident report · before term"
  expect tab.texts(css(".draft .slot-place")) == ["in the classroom"]
}

test "starting again in the night doesn't let the old rule through" {
  tab = open_after(careful_term()[..2])
  tab.click("Pin up Rule 3")
  start_again(tab)
  wait(5s)
  expect report_title(tab)[0] == "Incident report · before term"
}

test "the first evening's draft stays up overnight, but doesn't come back in a new year" {
  tab = open_tab("/")
  tab.click("Tower")
  tab.click("Pin up Rule 1")
  expect tab.texts(css(".draft .slot-place")) == ["in the tower"]
  wait(2s)
  start_again(tab)
  expect tab.texts(css(".draft .slot-place")) == ["in the classroom"]
}
