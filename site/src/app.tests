import test_tabs { css, open_tab, wait }
import ./games { careful_term, idle_year, tyrants_term }
import ./playing { open_after, saved_text, sleep_on_it, store_year }
import ./reading { report_title, stored_year }
import ./rules { Rule }
import ./year { Decision }

with test_tabs

test "the page opens on the first incident" {
  tab = open_tab("/")
  expect report_title(tab)
    == ["Incident report · before term", "The newt is now the size of a sofa"]
  expect tab.texts(css(".deed"))
    == ["Mina Quibble (first-year) cast Enlarge on the newt in the classroom at midnight."]
  expect tab.is_visible("No rule was broken, as the school had none.")
}

test "a report lists each step, with the pupils' excuse" {
  tab = open_after(careful_term()[..2])
  expect tab.texts(css(".deed")) == [
    "Barnaby Pettifog (prefect) cast Enlarge on the pumpkin in the greenhouse at midnight.",
    "Barnaby Pettifog (prefect) cast Summon on the newt in the kitchen at dawn.",
    "Mina Quibble (first-year) cast Summon on the pumpkin in the kitchen at noon.",
  ]

  expect tab.texts(css(".excuse")) == [
    "“Rule 1 says ‘the newt.’ This was the pumpkin.”",
    "“Rule 1 says ‘enlarge.’ I merely cast Summon.”",
    "“Rule 2 says ‘outside the kitchen.’ We were in the kitchen.”",
  ]
}

test "an excuse quotes the spells that a rule bans, without the words around them" {
  tab = open_after([Decision { rule: Rule { spell: :all_but(:enlarge) } }])
  expect tab.texts(css(".excuse"))
    == ["“Rule 1 says ‘any spell but Enlarge.’ I merely cast Enlarge.”"]
}

test "a quiet day has no steps, and each canceled lesson names its rule" {
  tab = open_after(tyrants_term()[..1])
  expect report_title(tab) == ["Incident report · day 1", "A quiet day"]
  expect tab.count(css(".deed")) == 0
  expect tab.is_visible("5 lessons canceled")
  expect tab.texts(css(".cancellations li"))[0]
    == "Astronomy. Dr. Vesper needs a first-year to summon the newt in the tower at midnight, and Rule 1 forbids it."
}

test "the year is still there after a reload" {
  tab = open_tab("/")
  sleep_on_it(tab, "No new rule tonight")
  tab.reload()
  expect report_title(tab)
    == ["Incident report · day 1", "The newt is now the size of a grand piano"]
}

test "a rule that's been pinned up is kept, even if the tab is closed before morning" {
  tab = open_tab("/")
  tab.click("Pin up Rule 1")
  wait(500ms)
  tab.close()
  expect open_tab("/").is_visible("Rules in force (1)")
}

test "a second tab that goes to bed in the first's night decides the next evening" {
  (first, second) = (open_tab("/"), open_tab("/"))
  first.click("Pin up Rule 1")
  expect report_title(first)[0] == "Incident report · before term"
  expect report_title(second)[0] == "Incident report · day 1"
  second.click("Pin up Rule 2")
  wait(5s)
  for tab in [first, second] {
    expect report_title(tab)[0] == "Incident report · day 2"
    expect tab.is_visible("Rules in force (2)")
  }
}

test "two tabs that go to bed before hearing of each other pass only one night" {
  tab = open_tab("/")
  theirs = saved_text(tyrants_term()[..1])
  store_year(tab, theirs, is_heard: false)
  tab.click("Pin up Rule 1")
  wait(5s)
  expect stored_year(tab) == theirs
  expect report_title(tab) == ["Incident report · day 1", "A quiet day"]
}

test "a tab that slept through Start again doesn't repeal the new year's rule" {
  tab = open_after(tyrants_term()[..1])
  tab.click("Rules in force (1)")
  tab.click("Repeal Rule 1")
  theirs = saved_text(careful_term()[..1])
  store_year(tab, theirs, is_heard: false)
  sleep_on_it(tab, "No new rule tonight")
  expect stored_year(tab) == theirs
  expect tab.texts(css(".clause")) == ["Rule 1. Nobody may enlarge the newt anywhere at any hour."]
}

test "saved text that can't be read starts a new year" {
  tab = open_tab("/")
  store_year(tab, each("nonsense", saved_text(idle_year() + idle_year()[..1])))
  tab.reload()
  expect report_title(tab)[0] == "Incident report · before term"
}

test "the memo is on the page until the first night, and can be asked for after that" {
  tab = open_tab("/")
  expect tab.count(css(".memo")) == 1
  sleep_on_it(tab, "Pin up Rule 1")
  expect tab.count(css(".memo")) == 0
  tab.click("How to play")
  expect tab.is_visible("The pupils never break a rule.")
  tab.click("Noted")
  expect tab.count(css(".memo")) == 0
}

test "the game goes on when the browser can't save it" {
  tab = open_tab("/")
  tab.set_storage_full(true)
  sleep_on_it(tab, "Pin up Rule 1")
  sleep_on_it(tab, "Pin up Rule 2")
  expect report_title(tab)[0] == "Incident report · day 2"
}
