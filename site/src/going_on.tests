// After autumn and spring, the year goes on with the same rules.
import test_tabs { css, wait }
import ./games { careful_term, good_year, idle_term, tyrants_term }
import ./playing { open_after, play_evening, saved_text, sleep_on_it }
import ./reading { inspections, picture, report_title, stored_desk, stored_year }
import ./year { Decision }

with test_tabs

test "going on opens the next term's desk, and saves no decision until the night" {
  tab = open_after(careful_term())
  tab.click("Go on to spring")
  expect tab.texts(css(".desk h2")) == ["Rule 10 · your draft for spring 1"]
  expect tab.texts(css(".arrival")) == [
    "Over the holiday: The vet gets the newt back to the size of a sofa. Your rules stay in force.",
    "From tomorrow: The newt moves to the kitchen, as the classroom floor needs a rest. Dueling moves to the greenhouse, since nobody can duel in a whisper.",
  ]

  expect tab.texts(css(".lessons li:nth-child(5) :is(h3, .when)"))
    == ["Dueling", "Greenhouse, noon"]
  for button in ["Rules in force (9)", "Repeal Rule 5", "Tower"] { tab.click(button) }

  tab.reload()
  expect tab.is_visible("The School Handbook") and tab.count(css(".desk, .repealed")) == 0
  expect stored_year(tab) == saved_text(careful_term())
  tab.click("Go on to spring")
  expect tab.is_visible("To be repealed tonight: Rule 5")
  expect tab.texts(css(".draft .slot-place")) == ["in the tower"]

  sleep_on_it(tab, "No new rule tonight")
  expect stored_year(tab) == saved_text(careful_term() + [Decision { repeals: [5] }])
}

test "the careful autumn's rules don't last the year" {
  tab = open_after(careful_term())
  play_evening(tab, Decision {})
  expect report_title(tab)
    == ["Incident report · spring 1", "The newt is now the size of a grand piano"]
  expect picture(tab)
    == "The school at midnight. The newt is in the kitchen, and is the size of a sofa."
  expect tab.texts(css(".deed")) == [
    "Barnaby Pettifog (prefect) cast Enlarge on the pumpkin in the greenhouse at midnight.",
    "Mina Quibble (first-year) cast Summon on the pumpkin in the kitchen at dawn.",
  ]

  expect tab.texts(css(".cancellations li")) == [
    "Dueling. Major Flinch needs a first-year to summon the mirror in the greenhouse at noon, and Rule 5 forbids it.",
  ]

  for _ in 2..=12 { play_evening(tab, Decision {}) }
  expect inspections(tab)[1..]
    == [["A newt with a school attached", "0", "78 of 108", "the school"]]

  play_evening(tab, Decision {})
  expect tab.texts(css(".deed"))
    == ["Barnaby Pettifog (prefect) cast Enlarge on the mirror in the library at midnight."]
  for _ in 2..=10 { play_evening(tab, Decision {}) }
  expect report_title(tab) == ["Incident report · summer 10", "A quiet day"]
  expect tab.is_visible("6 lessons canceled")

  for _ in 11..=12 { play_evening(tab, Decision {}) }
  expect inspections(tab)[2..] == [["Not technically a school", "0", "48 of 108", "a tennis court"]]
  expect tab.texts(css(".handbook button")) == ["Copy as text", "Print"]
}

test "the worst verdicts can go on too, and the desk stays open overnight" {
  tab = open_after(each(idle_term(), tyrants_term()) + idle_term())
  tab.click("Go on to summer")
  tab.click("No new rule tonight")
  wait(1s)
  expect tab.is_disabled("No new rule tonight") and tab.count(css(".handbook")) == 0
  wait(1s)
  expect report_title(tab)[0] == "Incident report · summer 1"
}

test "a double click on the way to the desk presses nothing there" {
  set_time_limit(2m)
  tab = open_after(good_year()[..each(12, 17, 24)])
  saved = stored_year(tab)
  tab.click("Handbook")
  tab.double_click(css(".onward button"))
  wait(2s)
  expect tab.count(css(".desk")) == 1
  expect stored_year(tab) == saved and stored_desk(tab) is none
}
