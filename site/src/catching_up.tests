// A tab that's frozen, or in the browser's back/forward cache, doesn't hear what other tabs save.
import json
import test_tabs { BrowserTab, css, open_tab, wait }
import ./games { careful_term, good_year, tyrants_term }
import ./playing {
  open_after, play_evening, saved_text, sleep_on_it, square, start_again, store_desk, store_year,
  try_again_from,
}
import ./reading { all_saved, report_title, stored_desk, stored_year, unsaved_warnings }
import ./rules { Rule }
import ./saves { Papers }

with test_tabs

const moved_on = "The term has moved on in another tab, so that wasn't done."

// Another tab plays up to the evening of these papers, and leaves them on the desk.
fn play_unheard(tab: BrowserTab, papers: Papers) {
  store_year(tab, saved_text(papers.after), is_heard: false)
  store_desk(tab, json.encode(papers), is_heard: false)
}

test "a tile in a tab that's behind only catches it up, and works the second time" {
  tab = open_after(careful_term()[..1])
  play_unheard(tab, Papers { after: careful_term()[..2], repeals: [1] })
  theirs = all_saved(tab)
  tab.click("Tower")
  expect all_saved(tab) == theirs
  expect report_title(tab)[0] == "Incident report · day 2"
  expect tab.is_visible("To be repealed tonight: Rule 1") and tab.is_visible(moved_on)
  expect tab.texts(css(".draft .slot-place")) == ["in the kitchen"]
  tab.click("Tower")
  expect tab.texts(css(".draft .slot-place")) == ["in the tower"]
  expect tab.is_visible("To be repealed tonight: Rule 1")
}

test "the message that the year has moved on stays for ten seconds" {
  tab = open_after(careful_term()[..1])
  play_unheard(tab, Papers { after: careful_term()[..2] })
  tab.click("Tower")
  wait(9s)
  expect tab.is_visible(moved_on)
  wait(2s)
  expect not tab.is_visible(moved_on)
}

test "a tab that's behind says that its rule wasn't pinned up" {
  tab = open_after(careful_term()[..1])
  play_unheard(tab, Papers { after: careful_term()[..2], repeals: [1] })
  theirs = all_saved(tab)
  sleep_on_it(tab, "Pin up Rule 2")
  expect all_saved(tab) == theirs
  expect report_title(tab)[0] == "Incident report · day 2"
  expect tab.is_visible(moved_on) and tab.is_visible("To be repealed tonight: Rule 1")
  tab.click("Rules in force (2)")
  expect tab.texts(css(".clause"))[1]
    == "Rule 2. Nobody may summon the pumpkin outside the kitchen at any hour."
}

test "two tabs that go to bed before hearing of each other pass only one night" {
  tab = open_tab("/")
  theirs = saved_text(tyrants_term()[..1])
  store_year(tab, theirs, is_heard: false)
  tab.click("Pin up Rule 1")
  wait(5s)
  expect stored_year(tab) == theirs
  expect report_title(tab) == ["Incident report · day 1", "A quiet day"]
}

test "a tab that slept through Start again doesn't repeal the new year's rule" {
  tab = open_after(tyrants_term()[..1])
  tab.click("Rules in force (1)")
  tab.click("Repeal Rule 1")
  theirs = saved_text(careful_term()[..1])
  store_year(tab, theirs, is_heard: false)
  sleep_on_it(tab, "No new rule tonight")
  expect stored_year(tab) == theirs
  expect tab.texts(css(".clause")) == ["Rule 1. Nobody may enlarge the newt anywhere at any hour."]
}

// Every kind of control is on offer on this evening.
fn open_busy_evening() -> BrowserTab {
  tab = open_after(careful_term()[..2])
  for button in ["Rules in force (2)", "Repeal Rule 2"] { tab.click(button) }
  tab
}

fn evening_shown(tab: BrowserTab) -> (List<Text>, Bool) {
  (tab.texts(css(".report, .desk, .handbook")), tab.count(css(".desk :checked")) > 0)
}

test "whatever is pressed, and however the year has moved on, the tab only catches up and says so" {
  set_time_limit(5m)
  tab = open_busy_evening()
  after = each(
    careful_term()[..3].list(),
    careful_term(),
    tyrants_term()[..0].list(),
    tyrants_term()[..2].list(),
  )
  play_unheard(tab, Papers { after, draft: Rule { hour: :only(:dusk) } })
  theirs = all_saved(tab)
  sleep_on_it(
    tab,
    each(
      "Tower",
      "Any hour",
      "All but this place",
      "Repeal Rule 1",
      "Keep Rule 2",
      "Amend Rule 1",
      "Pin up Rule 3",
      "No new rule tonight",
    ),
  )
  expect all_saved(tab) == theirs
  expect tab.count(css(".toast")) == 1 and tab.is_visible(moved_on)
  expect evening_shown(tab) == evening_shown(open_tab("/"))
}

test "a double click in a tab that's behind doesn't decide the evening that it catches up to" {
  tab = open_after(careful_term()[..1])
  play_unheard(tab, Papers { after: careful_term()[..2] })
  theirs = all_saved(tab)
  tab.double_click(each(css(".pin"), "No new rule tonight"))
  expect all_saved(tab) == theirs
}

test "a tab that has only missed this evening's desk adds to it, and says nothing" {
  (control, draft, repeals) = each(
    ("Tower", "cast any spell on anything in the tower at dusk", "Rule 1, Rule 2"),
    ("Repeal Rule 1", "cast any spell on anything anywhere at dusk", "Rule 1, Rule 2"),
    ("Keep Rule 2", "cast any spell on anything anywhere at dusk", "Rule 1"),
    ("Amend Rule 2", "summon the pumpkin outside the kitchen at any hour", "Rule 1, Rule 2"),
  )

  tab = open_busy_evening()
  play_unheard(tab, Papers {
    after: careful_term()[..2],
    draft: Rule { hour: :only(:dusk) },
    repeals: [1, 2],
  })

  tab.click(control)
  expect tab.count(css(".toast")) == 0
  tab.reload()
  expect tab.texts(css(".draft, .repeals"))
    == ["Nobody may {draft}.", "To be repealed tonight: {repeals}"]
}

test "a night repeals the rules that its tab showed as marked, and no others" {
  tab = open_busy_evening()
  play_unheard(tab, Papers { after: careful_term()[..2], repeals: [1] })
  sleep_on_it(tab, "No new rule tonight")
  expect stored_year(tab) == saved_text(careful_term()[..2] + [Decision { repeals: [2] }])
  expect tab.count(css(".toast")) == 0
}

test "a yes to Start again clears the year and the desk, even in a tab that's behind" {
  tab = open_busy_evening()
  play_unheard(tab, Papers { after: careful_term()[..3], repeals: [1] })
  start_again(tab)
  expect stored_year(tab) == saved_text([])
  expect stored_desk(tab) == json.encode(Papers {})
  expect tab.count(css(".toast")) == 0
}

test "a tab whose own year couldn't be saved leaves another's year and desk alone" {
  tab = open_tab("/")
  tab.set_storage_full(true)
  sleep_on_it(tab, "Pin up Rule 1")
  tab.set_storage_full(false)
  play_unheard(tab, Papers { after: careful_term()[..2], repeals: [1] })
  theirs = all_saved(tab)
  tab.click("Tower")
  expect tab.texts(css(".draft .slot-place")) == ["in the tower"]
  tab.click("Dismiss")
  sleep_on_it(tab, "Pin up Rule 2")
  expect all_saved(tab) == theirs
  expect unsaved_warnings(tab) == 1
}

test "a tab that has gone on, and missed the start of spring, only catches up and says so" {
  tab = open_after(careful_term())
  tab.click("Go on to spring")
  play_unheard(tab, Papers { after: good_year()[..14], repeals: [1] })
  theirs = all_saved(tab)
  sleep_on_it(tab, each("No new rule tonight", "Tower"))
  expect report_title(tab)[0] == "Incident report · spring 2"
  expect tab.is_visible(moved_on) and all_saved(tab) == theirs
}

test "a tab that has gone on, and missed a whole term, is shown that term's verdict" {
  evening = each(24, 36)
  tab = open_after(careful_term())
  tab.click("Go on to spring")
  play_unheard(tab, Papers { after: good_year()[..evening] })
  always(
    () => not (tab.count(css(".desk")) == 1 and tab.is_visible(moved_on)),
    () => sleep_on_it(tab, "No new rule tonight"),
  )
  expect tab.count(css(".inspection")) == evening / 12 and tab.is_visible(moved_on)
}

fn open_question_about_day_3() -> BrowserTab {
  tab = open_after(careful_term()[..6])
  for button in [square(3), "Try again from here"] { tab.click(button) }
  tab
}

test "a tab that's behind doesn't go back, whether it fell behind before the question or during it" {
  set_time_limit(2m)
  after = each(
    careful_term()[..7].list(),
    careful_term()[..3].list(),
    careful_term()[..1].list(),
    careful_term()[..5] + [Decision { repeals: [1] }],
  )

  tab = open_after(careful_term()[..6])
  buttons = [square(3), "Try again from here", "Try again"]
  pressed_first = each(1, 2)
  for button in buttons[..pressed_first] { tab.click(button) }
  play_unheard(tab, Papers { after, repeals: [1] })
  theirs = all_saved(tab)
  for button in buttons[pressed_first..] { tab.click(button) }
  expect all_saved(tab) == theirs
  expect tab.count(css(".toast")) == 1 and tab.is_visible(moved_on)
  expect report_title(tab)[0] == "Incident report · day {after.size}"
  expect evening_shown(tab) == evening_shown(open_tab("/"))
  expect tab.is_focused(css(".report"))
}

test "hearing of another tab's night while the question is open doesn't make a yes count" {
  (first, second) = (open_question_about_day_3(), open_tab("/"))
  play_evening(second, careful_term()[6])
  theirs = all_saved(second)
  answer = each("Try again", "Cancel")
  first.click(answer)
  expect all_saved(first) == theirs
  expect report_title(first)[0] == "Incident report · day 7"
  expect first.is_visible(moved_on) == (answer == "Try again")
  expect first.is_focused(css(".report"))
}

test "of two tabs that are both asking, only the first to say yes goes back" {
  (first, second) = (open_question_about_day_3(), open_tab("/"))
  try_again_from(second, 5)
  theirs = all_saved(second)
  first.click("Try again")
  expect all_saved(first) == theirs and first.is_visible(moved_on)
  expect report_title(first)[0] == "Incident report · day 5"
}

test "a tab that has only missed this evening's desk still goes back" {
  tab = open_question_about_day_3()
  play_unheard(tab, Papers { after: careful_term()[..6], repeals: [1] })
  tab.click("Try again")
  expect stored_year(tab) == saved_text(careful_term()[..3])
  expect tab.count(css(".toast, .repeals")) == 0
}

test "a night in a tab that has missed a going back only catches it up" {
  tab = open_after(careful_term()[..6])
  other = open_tab("/", browser: "out of earshot")
  store_year(other, saved_text(careful_term()[..6]))
  try_again_from(other, 3)
  store_year(tab, stored_year(other), is_heard: false)
  store_desk(tab, stored_desk(other), is_heard: false)

  sleep_on_it(tab, "No new rule tonight")
  expect all_saved(tab) == all_saved(other) and tab.is_visible(moved_on)
  expect report_title(tab)[0] == "Incident report · day 3"
  expect tab.texts(css(".draft"))
    == ["Nobody but a teacher may undo the teapot anywhere at any hour."]
}

test "a tab whose own year couldn't be saved goes back alone, and leaves another's year and desk" {
  tab = open_after(careful_term()[..2])
  tab.set_storage_full(true)
  sleep_on_it(tab, "No new rule tonight")
  tab.set_storage_full(false)
  play_unheard(tab, Papers { after: careful_term()[..4], repeals: [1] })
  theirs = all_saved(tab)
  try_again_from(tab, 1)
  expect all_saved(tab) == theirs
  expect report_title(tab)[0] == "Incident report · day 1"
  expect unsaved_warnings(tab) == 1
}
