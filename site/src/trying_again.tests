// Going back to an earlier evening, by "Try again from here".
import test_tabs { BrowserTab, css, open_tab, wait }
import ./games { careful_term, good_year }
import ./inspector { check_report }
import ./playing {
  go_to_desk, last_button, open_after, pick_day, play_evening, saved_text, sleep_on_it, square,
  store_year, try_again_from,
}
import ./reading { all_saved, desk_lines, inspections, picture, report_title, stored_year }
import ./rules { Rule }
import ./year { Decision }

with test_tabs

const offer = "Try again from here"

fn question(tab: BrowserTab) -> List<Text> { tab.texts(css("dialog :is(h2, p)")) }

// Three evenings, of which the second is a mistake.
fn ban_the_teapot() -> BrowserTab {
  tab = open_tab("/")
  for decision in [
    careful_term()[0],
    Decision { rule: Rule { thing: :only(:teapot) } },
    Decision {},
  ] {
    play_evening(tab, decision)
  }

  tab
}

test "it asks first, and no leaves everything as it was" {
  tab = ban_the_teapot()
  before = all_saved(tab)
  expect not tab.is_visible(offer)
  for button in [square(1), offer] { tab.click(button) }
  expect question(tab) == [
    "Try again from day 1?",
    "2 days will be lost, with any stars, rules and repeals since then.",
  ]
  if each(true, false) { tab.click("Cancel") } else { tab.press("escape") }
  expect report_title(tab)[0] == "Incident report · day 1" and tab.is_visible("Back to day 3")
  expect all_saved(tab) == before
  expect tab.is_focused(offer)
}

test "yes makes that day today, with its rule as the draft, and a reload shows the same" {
  tab = ban_the_teapot()
  for button in [square(1), offer, "Cancel", offer, "Try again"] { tab.click(button) }
  expect tab.is_focused(css(".report"))
  for _ in 0..2 {
    expect report_title(tab)[0] == "Incident report · day 1"
      and tab.count(css(".dateline button")) == 0
    expect tab.texts(css(".future"))[..2] == ["2", "3"]
    expect desk_lines(tab) == [
      "Rule 2 · your draft for day 2",
      "Nobody may cast any spell on the teapot anywhere at any hour.",
    ]

    tab.click("Rules in force (1)")
    expect tab.texts(css(".clause"))
      == ["Rule 1. Nobody may enlarge the newt anywhere at any hour."]
    tab.reload()
  }
}

test "a mistake that's been gone back on leaves no trace in the handbook" {
  tab = ban_the_teapot()
  expect tab.texts(css(".lost"))[0] == "4"
  try_again_from(tab, 1)
  play_evening(tab, careful_term()[1])
  expect tab.count(css(".cancellations li")) == 0 and tab.count(css(".deed")) == 3
  for decision in careful_term()[2..] { play_evening(tab, decision) }
  expect inspections(tab) == [["Outstanding", "9", "80 of 80", "an ice cream van"]]
  expect tab.texts(css(".numeral")) == List.filled_by(9, i => "§ {i + 1}")

  careful = open_tab("/", browser: "careful")
  store_year(careful, saved_text(careful_term()))
  expect tab.texts(css(".handbook")) == careful.texts(css(".handbook"))
}

test "that evening's repeals replace tonight's, and pinning its draft gives the same next day" {
  tab = open_after(good_year()[..17])
  for button in ["Rules in force (12)", "Repeal Rule 1", square(16)] { tab.click(button) }

  steps = tab.texts(css(".steps li"))
  expect steps.size == 4 and tab.texts(css(".score")) == ["2 stars"]

  try_again_from(tab, 15)
  expect tab.texts(css(".score")) == ["1 star"]
  expect picture(tab).ends_with("the size of a rhinoceros.")
  expect tab.has_text(css(".arrival"), "Deportment moves to noon")
  expect desk_lines(tab) == [
    "Rule 13 · your draft for spring 4",
    "Nobody may cast any spell on the mortarboard anywhere at any hour but noon.",
    "To be repealed tonight: Rule 8",
  ]

  expect tab.texts(css(".clause.forbidden strong")) == ["Rule 8."]
  sleep_on_it(tab, "Pin up Rule 13")
  expect report_title(tab)[0] == "Incident report · spring 4"
  expect tab.texts(css(".steps li")) == steps
}

test "a term's last day shows the handbook, and going on finds that evening's decision" {
  tab = open_after(good_year()[..17])
  if each(false, true) {
    for button in ["Handbook", "Back to the desk"] { tab.click(button) }
  }

  for button in ["Autumn", offer] { tab.click(button) }
  expect question(tab) == [
    "Try again from day 12?",
    "5 days will be lost, with any stars, rules and repeals since then.",
  ]
  tab.click("Try again")
  expect inspections(tab) == [["Outstanding", "9", "80 of 80", "an ice cream van"]]
  expect tab.is_disabled("Spring")
  tab.click("Go on to spring")
  expect desk_lines(tab) == [
    "Rule 10 · your draft for spring 1",
    "Nobody may cast any spell on anything but the mortarboard in the kitchen at any hour but dawn.",
    "To be repealed tonight: Rule 5",
  ]
}

test "an evening when nothing was pinned has the usual draft, and the way back reaches before term" {
  tab = open_after(careful_term()[..7])
  try_again_from(tab, 5)
  expect tab.texts(css(".score")) == ["2 stars"]
  expect desk_lines(tab) == [
    "Rule 6 · your draft for day 6",
    "No first-year may undo the teapot in the classroom at noon.",
  ]

  tiles = tab.texts(css(".tile"))
  expect tiles.has("Mirror") and not tiles.has("Shrink") and not tiles.has("Ruler")

  for button in [square(0), offer] { tab.click(button) }
  expect question(tab)[0] == "Try again from before term?"
  tab.click("Try again")
  expect tab.count(css(".memo")) == 1 and tab.is_visible("Rules in force (0)")
  expect desk_lines(tab)
    == ["Rule 1 · your draft for day 1", "Nobody may enlarge the newt anywhere at any hour."]
}

test "it can't be used during a night" {
  tab = open_after(careful_term()[..3])
  for button in ["No new rule tonight", square(1)] { tab.click(button) }
  expect tab.is_disabled(offer)
  wait(2s)
  pick_day(tab, 1)
  expect tab.is_enabled(offer)
}

test "an earlier term is only offered from its last day, and then from any other" {
  tab = open_after(good_year())
  for button in ["Autumn", square(5), "Spring", square(23)] {
    tab.click(button)
    expect tab.is_visible(offer) == (button == "Spring")
  }

  try_again_from(tab, 24)
  expect tab.count(css(".inspection")) == 2
  try_again_from(tab, 23)
  expect tab.count(css(".inspection")) == 0
  expect stored_year(tab) == saved_text(good_year()[..23])
}

test "a double click neither answers the question nor presses what's behind it" {
  set_time_limit(2m)
  tab = open_after(careful_term()[..3])
  pick_day(tab, 1)
  tab.double_click(offer)
  expect all_saved(tab) == (some(saved_text(careful_term()[..3])), none)
  wait(1s)
  tab.double_click("Try again")
  wait(2s)
  expect desk_lines(tab) == [
    "Rule 2 · your draft for day 2",
    "Nobody may summon the pumpkin outside the kitchen at any hour.",
  ]
}

test "the question names the day before term, and a single day that will be lost" {
  tab = open_after(careful_term()[..1])
  for button in [square(0), offer] { tab.click(button) }
  expect question(tab) == [
    "Try again from before term?",
    "1 day will be lost, with any stars, rules and repeals since then.",
  ]
}

test "each evening of the good year can be tried again, and its desk leads to the same day" {
  set_time_limit(5m)
  decisions = good_year()
  tab = open_after(decisions)
  for day in reverse 0..36 {
    try_again_from(tab, day)
    check_report(tab, decisions[..day])
    go_to_desk(tab)
    sleep_on_it(tab, last_button(decisions[day]))
    expect stored_year(tab) == saved_text(decisions[..day + 1])
    try_again_from(tab, day)
  }
}
