import test_tabs { css, wait }
import ./games { careful_term }
import ./playing { open_after, report_title }

with test_tabs

test "the way back and Start again each put the focus on the report that's now shown" {
  tab = open_after(careful_term()[..3])
  tab.click("Day 1: the newt grew")
  tab.press_in("Back to day 3", "enter")
  expect report_title(tab)[0] == "Incident report · day 3"
  expect tab.is_focused(css(".report"))
  for button in ["Start again", "Feed the newt"] { tab.press_in(button, "enter") }
  expect report_title(tab)[0] == "Incident report · before term"
  expect tab.is_focused(css(".report"))
  wait(5s)
  expect tab.is_focused(css(".report"))
}
