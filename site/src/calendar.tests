// The calendar shows a term's days and stars, and opens each day's report.
import test_tabs { css }
import ./games { careful_term, complacent_year, good_year }
import ./playing { open_after, pick_day, sleep_on_it }
import ./reading { picture, report_title }
import ./rules { Rule }
import ./year { Decision }

with test_tabs

test "the calendar tells each kind of day apart, and the score counts only stars" {
  tab = open_after(
    [
      Decision { rule: Rule { hour: :only(:dusk) } },
      Decision { rule: Rule {} },
      Decision { rule: Rule { spell: :only(:enlarge), thing: :only(:newt) }, repeals: [1, 2] },
    ] + careful_term()[1..4]
  )

  for label in [
    "Day 1: the newt grew, 1 lesson canceled",
    "Day 2: quiet, 5 lessons canceled",
    "Day 3: the newt grew",
  ] {
    expect tab.is_visible(label)
  }

  expect tab.texts(css(".lost")) == ["1", "5"]
  expect tab.texts(css(".future")) == ["7", "8", "9", "10", "11", "12"]
  expect tab.texts(css(".score")) == ["0 stars"]
}

test "a quiet day with every lesson held earns a star" {
  tab = open_after(careful_term()[..5])
  expect tab.texts(css(".award")) == ["A gold star! All 6 lessons went ahead, too."]
  expect tab.texts(css(".score")) == ["2 stars"] and tab.count(css(".calendar .star")) == 2
}

test "an old report has the newt and the rulebook as they were that day" {
  tab = open_after(careful_term()[..3] + [Decision { repeals: [1] }])
  pick_day(tab, 1)
  expect report_title(tab)
    == ["Incident report · day 1", "The newt is now the size of a grand piano"]
  tab.click(css(".report summary"))
  expect tab.texts(css(".in-force li"))
    == ["Rule 1. Nobody may enlarge the newt anywhere at any hour."]
  tab.click("Back to day 4")
  expect report_title(tab)[0] == "Incident report · day 4"
}

test "a new day's report replaces an old one that was left open" {
  tab = open_after(careful_term()[..2])
  pick_day(tab, 0)
  sleep_on_it(tab, "No new rule tonight")
  expect report_title(tab)[0] == "Incident report · day 3"
}

test "an old report's excuse quotes a rule that has since been repealed" {
  tab = open_after(careful_term()[..1] + [Decision { repeals: [1] }])
  pick_day(tab, 1)
  expect tab.texts(css(".excuse")) == ["“Rule 1 says ‘the newt.’ This was the pumpkin.”"]
}

test "a spring day is named with its term, and the calendar and the score are spring's" {
  tab = open_after(good_year()[..15])
  expect report_title(tab)[0] == "Incident report · spring 3"
  expect tab.texts(css(".desk h2")) == ["Rule 13 · your draft for spring 4"]
  expect tab.count(css(".calendar > *")) == 12 and tab.texts(css(".future"))[0] == "4"
  expect tab.is_visible("Spring 3: a gold star") and tab.texts(css(".score")) == ["1 star"]
  pick_day(tab, 13)
  expect report_title(tab)
    == ["Incident report · spring 1", "The newt is now the size of a grand piano"]
  expect tab.is_visible("Back to spring 3")
}

test "an earlier term keeps its stars, and its reports their rooms" {
  tab = open_after(complacent_year())
  expect tab.texts(css(".score")) == ["0 stars"]
  tab.click("Autumn")
  expect tab.texts(css(".score")) == ["9 stars"] and tab.is_visible("Day 12: a gold star")
  pick_day(tab, 1)
  expect tab.has_text(css(".steps li:last-child .deed"), "in the classroom")
  tab.click("Skip")
  expect picture(tab)
    == "The school at dusk. The newt is in the classroom, and is the size of a grand piano."

  pick_day(tab, 15)
  expect tab.is_visible("Spring 3: the newt grew, 1 lesson canceled")
  expect tab.texts(css(".cancellations li")) == [
    "Dueling. Major Flinch needs a first-year to summon the mirror in the greenhouse at noon, and Rule 5 forbids it.",
  ]

  expect tab.texts(css(".signs-greenhouse .canceled")) == ["No Dueling"]
  tab.click("Back to summer 12")
  expect tab.has_text(css(".signs-tower"), "No Dueling")
  expect tab.texts(css(".terms [aria-selected=true]")) == ["Summer"]
}

test "a term can be picked once its first day has come, and a new day turns back to its own" {
  tab = open_after(careful_term())
  tab.click("Go on to spring")
  expect tab.is_disabled("Spring") and tab.is_disabled("Summer")
  sleep_on_it(tab, "No new rule tonight")
  expect tab.is_enabled("Spring") and tab.is_disabled("Summer")
  tab.click("Autumn")
  expect report_title(tab)[0] == "Incident report · day 12"
  tab.click("Spring")
  expect report_title(tab)[0] == "Incident report · spring 1"
  tab.click("Autumn")
  sleep_on_it(tab, "No new rule tonight")
  expect tab.is_visible("Spring 2: the newt grew, 1 lesson canceled")
}
