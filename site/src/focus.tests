// Something always has the focus, for a player who uses the keyboard.
import test_tabs { css, wait }
import ./games { careful_term, good_year }
import ./playing { open_after, pick_day, saved_text, square, store_year }
import ./reading { report_title, something_has_focus }

with test_tabs

test "the way back and Start again each put the focus on the report that's now shown" {
  tab = open_after(careful_term()[..3])
  pick_day(tab, 1)
  tab.press_in("Back to day 3", "enter")
  expect report_title(tab)[0] == "Incident report · day 3"
  expect tab.is_focused(css(".report"))
  for button in ["Start again", "Feed the newt"] { tab.press_in(button, "enter") }
  expect report_title(tab)[0] == "Incident report · before term"
  expect tab.is_focused(css(".report"))
  wait(5s)
  expect tab.is_focused(css(".report"))
}

test "something has the focus after each kind of button" {
  set_time_limit(2m)
  buttons: List<Text> = each(
    [square(1), "Back to day 3"],
    [square(1), "Try again from here", "Cancel"],
    [square(1), "Try again from here", "Try again"],
    ["How to play", "Noted"],
    ["Start again", "Cancel"],
    ["Start again", "Feed the newt"],
    ["Skip", "Replay", "Show step 1"],
    ["Tower", "Any hour", "Pin up Rule 4"],
    ["No new rule tonight", "Start again", "Feed the newt"],
    ["Rules in force (3)", "Repeal Rule 1", "Keep Rule 1", "Amend Rule 1"],
  )

  tab = open_after(careful_term()[..3])
  for button in buttons {
    tab.press_in(button, "enter")
    wait(2s)
    expect something_has_focus(tab)
  }
}

test "something has the focus when the year moves on and takes the button away" {
  set_time_limit(2m)
  tab = open_after(careful_term()[..5])
  tab.click("Rules in force (5)")
  store_year(tab, saved_text(careful_term()[..each(0, 12)]), is_heard: false)
  tab.press_in(each("Mirror", "Repeal Rule 1", "Amend Rule 1", "No new rule tonight"), "enter")
  expect something_has_focus(tab)
}

test "a term's tab and a step's number keep the focus" {
  tab = open_after(good_year()[..14])
  control = each("Autumn", "Show step 2")
  tab.press_in(control, "enter")
  wait(2s)
  expect tab.is_focused(control)
}

test "the focus follows the way between the handbook and the desk" {
  (evening, button) = each((12, "Go on to spring"), (17, "Back to the desk"))
  tab = open_after(good_year()[..evening])
  tab.press_in("Handbook", "enter")
  expect tab.is_focused(css(".handbook"))
  tab.press_in(button, "enter")
  expect tab.is_focused(css(".desk"))
}
