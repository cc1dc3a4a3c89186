// What a day's report says of the pupils' plan, their excuses and the rules that were in force.
import test_tabs { css }
import ./games { careful_term, tyrants_term }
import ./playing { open_after, play_evening }
import ./reading { picture, report_title }
import ./rules { Rule }
import ./year { Decision }

with test_tabs

test "a report lists each step, with the pupils' excuse" {
  tab = open_after(careful_term()[..2])
  expect tab.texts(css(".deed")) == [
    "Barnaby Pettifog (prefect) cast Enlarge on the pumpkin in the greenhouse at midnight.",
    "Barnaby Pettifog (prefect) cast Summon on the newt in the kitchen at dawn.",
    "Mina Quibble (first-year) cast Summon on the pumpkin in the kitchen at noon.",
  ]

  expect tab.texts(css(".excuse")) == [
    "“Rule 1 says ‘the newt.’ This was the pumpkin.”",
    "“Rule 1 says ‘enlarge.’ I merely cast Summon.”",
    "“Rule 2 says ‘outside the kitchen.’ We were in the kitchen.”",
  ]
}

test "an excuse quotes the spells that a rule bans, without the words around them" {
  tab = open_after([Decision { rule: Rule { spell: :all_but(:enlarge) } }])
  expect tab.texts(css(".excuse"))
    == ["“Rule 1 says ‘any spell but Enlarge.’ I merely cast Enlarge.”"]
}

test "a quiet day has no steps, and each canceled lesson names its rule" {
  tab = open_after(tyrants_term()[..1])
  expect report_title(tab) == ["Incident report · day 1", "A quiet day"]
  expect tab.count(css(".deed")) == 0
  expect tab.is_visible("5 lessons canceled")
  expect tab.texts(css(".cancellations li"))[0]
    == "Astronomy. Dr. Vesper needs a first-year to summon the newt in the tower at midnight, and Rule 1 forbids it."
}

test "a report offers to show the one rule that was in force" {
  tab = open_after(careful_term()[..1])
  expect tab.texts(css(".report summary"))
    == ["No rule was broken. See the 1 rule in force that day"]
}

test "a teapot, teatime and the mortarboard each make an excuse" {
  tab = open_after(careful_term()[..7])
  for decision in [Decision {}, careful_term()[8]] { play_evening(tab, decision) }
  expect report_title(tab)[0] == "Incident report · day 9" and tab.count(css(".deed")) == 4
  expect tab.texts(css(".steps li:not(:first-child) .excuse")) == [
    "“Rule 1 says ‘the newt.’ Anyone could see it was a teapot.”",
    "“Rule 7 says ‘at any hour but teatime.’ It was teatime. There were buns.”",
    "“Rule 4 says ‘Nobody but a teacher.’ I was a teacher at the time.”",
  ]

  tab.click("Show step 2")
  expect picture(tab)
    == "The school at dawn. The newt is in the classroom, and is the size of a woolly mammoth. It’s a teapot."
}

test "the ghost is named, and so is the pupil who counts as a teacher" {
  tab = open_after(careful_term()[..10])
  play_evening(tab, Decision {})
  expect report_title(tab)[0] == "Incident report · day 11"
  expect tab.count(css(".deed")) == 4 and tab.count(css(".cancellations li")) == 0
  expect tab.texts(css(".deed"))[1..3] == [
    "Sir Ambrose (ghost) cast Undo on the clock in the tower at dusk.",
    "Mina Quibble (teacher) cast Shrink on the ruler in the library at midnight.",
  ]
}
