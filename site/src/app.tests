import test_tabs { css, open_tab }
import ./games { careful_term, tyrants_term }
import ./playing { open_after, sleep_on_it }
import ./reading { report_title }
import ./rules { Rule }
import ./year { Decision }

with test_tabs

test "the page opens on the first incident" {
  tab = open_tab("/")
  expect report_title(tab)
    == ["Incident report · before term", "The newt is now the size of a sofa"]
  expect tab.texts(css(".deed"))
    == ["Mina Quibble (first-year) cast Enlarge on the newt in the classroom at midnight."]
  expect tab.is_visible("No rule was broken, as the school had none.")
}

test "a report lists each step, with the pupils' excuse" {
  tab = open_after(careful_term()[..2])
  expect tab.texts(css(".deed")) == [
    "Barnaby Pettifog (prefect) cast Enlarge on the pumpkin in the greenhouse at midnight.",
    "Barnaby Pettifog (prefect) cast Summon on the newt in the kitchen at dawn.",
    "Mina Quibble (first-year) cast Summon on the pumpkin in the kitchen at noon.",
  ]

  expect tab.texts(css(".excuse")) == [
    "“Rule 1 says ‘the newt.’ This was the pumpkin.”",
    "“Rule 1 says ‘enlarge.’ I merely cast Summon.”",
    "“Rule 2 says ‘outside the kitchen.’ We were in the kitchen.”",
  ]
}

test "an excuse quotes the spells that a rule bans, without the words around them" {
  tab = open_after([Decision { rule: Rule { spell: :all_but(:enlarge) } }])
  expect tab.texts(css(".excuse"))
    == ["“Rule 1 says ‘any spell but Enlarge.’ I merely cast Enlarge.”"]
}

test "a quiet day has no steps, and each canceled lesson names its rule" {
  tab = open_after(tyrants_term()[..1])
  expect report_title(tab) == ["Incident report · day 1", "A quiet day"]
  expect tab.count(css(".deed")) == 0
  expect tab.is_visible("5 lessons canceled")
  expect tab.texts(css(".cancellations li"))[0]
    == "Astronomy. Dr. Vesper needs a first-year to summon the newt in the tower at midnight, and Rule 1 forbids it."
}

test "the memo is on the page until the first night, and can be asked for after that" {
  tab = open_tab("/")
  expect tab.count(css(".memo")) == 1
  sleep_on_it(tab, "Pin up Rule 1")
  expect tab.count(css(".memo")) == 0
  tab.click("How to play")
  expect tab.is_visible("The pupils never break a rule.")
  tab.click("Noted")
  expect tab.count(css(".memo")) == 0
}
