// A canceled lesson names every rule that forbids it, and the note gives each need once.
import test_tabs { BrowserTab, css, open_tab }
import ./games { idle_year }
import ./inspector { check_report, classes_on }
import ./lessons { Lesson }
import ./playing { open_after, play_evening }
import ./reading { inspections }
import ./rules { Rule }
import ./year { Decision }

with test_tabs

test "each canceled lesson blames its own rule, on the timetable and in the report" {
  tab = open_after([
    Decision { rule: Rule { place: :only(:library) } },
    Decision { rule: Rule { place: :only(:tower) } },
    Decision { rule: Rule { spell: :only(:enlarge), thing: :only(:newt) } },
  ])

  expect tab.texts(css(".lessons .stamp"))
    == ["Canceled today by Rule 2", "Canceled today by Rule 1"]
  expect tab.texts(css(".cancellations strong"))
    == ["Astronomy.", "Rule 2", "Literature.", "Rule 1"]
}

test "a lesson that two rules cancel names and blames both, but is counted once" {
  tab = open_tab("/")
  play_evening(tab, Decision { rule: Rule { thing: :only(:teapot) } })
  play_evening(tab, Decision { rule: Rule { thing: :only(:newt) } })
  expect tab.is_visible("4 lessons canceled")
  expect tab.texts(css(".cancellations li")) == [
    "Astronomy. Dr. Vesper needs a prefect to summon the teapot in the tower at midnight, and Rule 1 forbids it. Dr. Vesper also needs a first-year to summon the newt in the tower at midnight, and Rule 2 forbids it.",
    "Cookery. Mrs. Dollop needs a prefect to enlarge the teapot in the kitchen at dawn, and Rule 1 forbids it.",
    "Transformation. Professor Otherwise needs a teacher to undo the teapot in the classroom at noon, and Rule 1 forbids it. Professor Otherwise also needs a prefect to transform the newt in the classroom at noon, and Rule 2 forbids it.",
    "Gardening. Miss Mulch needs a teacher to summon the teapot in the greenhouse at teatime, and Rule 1 forbids it.",
  ]

  (one, both) = ("Canceled today by Rule 1", "Canceled today by Rule 1, Rule 2")
  expect tab.texts(css(".lessons .stamp")) == [both, one, both, one]

  for _ in 0..10 { play_evening(tab, Decision {}) }
  expect inspections(tab)[0][2] == "26 of 80"
  expect tab.has_text(css(".handbook li:first-child"), "Blamed for 48 lost lessons.")
  expect tab.has_text(css(".handbook li:last-child"), "Blamed for 28 lost lessons.")
}

test "a note gives a need once for two rules running that forbid it" {
  tab = open_after([
    Decision { rule: Rule { place: :only(:library) } },
    Decision { rule: Rule { hour: :only(:dusk) } },
  ])

  expect tab.texts(css(".cancellations li")) == [
    "Literature. Mr. Folio needs a first-year to transform the pumpkin in the library at dusk, and Rule 1 forbids it. So does Rule 2.",
  ]
}

const newt_in_tower = Rule { thing: :only(:newt), place: :only(:tower) }
const teapot = Rule { thing: :only(:teapot) }

fn open_after_pinning(rules: [Rule]) -> BrowserTab {
  tab = open_tab("/")
  for rule in rules { play_evening(tab, Decision { rule }) }
  tab
}

test "a note gives each need once, with all of its rules, while the stamp keeps them in order" {
  tab = open_after_pinning([
    newt_in_tower,
    teapot,
    Rule { spell: :only(:summon), thing: :only(:newt) },
  ])
  note = "Astronomy. Dr. Vesper needs a first-year to summon the newt in the tower at midnight, and Rule 1 forbids it. So does Rule 3. Dr. Vesper also needs a prefect to summon the teapot in the tower at midnight, and Rule 2 forbids it."
  expect tab.texts(css(".cancellations li"))[0] == note
  expect tab.texts(css(".lessons .stamp"))[0] == "Canceled today by Rule 1, Rule 2, Rule 3"
  play_evening(tab, Decision { rule: Rule { person: :only(:prefect), spell: :only(:summon) } })
  expect tab.texts(css(".cancellations li"))[0] == "{note} So does Rule 4."
}

test "a rule that forbids two needs goes with the lesson's first, wherever the note gives that" {
  tab = open_after_pinning([teapot, newt_in_tower, Rule { spell: :only(:summon) }])
  expect tab.texts(css(".cancellations li"))[0]
    == "Astronomy. Dr. Vesper needs a prefect to summon the teapot in the tower at midnight, and Rule 1 forbids it. Dr. Vesper also needs a first-year to summon the newt in the tower at midnight, and Rule 2 forbids it. So does Rule 3."
}

test "a ban on any one need cancels its lesson alone, and the note gives that need" {
  set_time_limit(2m)
  day = each(11, 36)
  acts = Lesson.all.flat_map(lesson => lesson.acts(day))
  expect acts.size == 20 and classes_on(day).sum(lesson => lesson.needs().size) == 20
  decisions = idle_year()[..day - 1] + [Decision { rule: Rule.against(acts[each(0..20)]) }]
  tab = open_after(decisions)
  expect tab.is_visible("1 lesson canceled")
  check_report(tab, decisions)
}

// Fractions has four needs, and each of these bans one or more of them.
const bans_on_fractions = [
  Rule { spell: :only(:shrink), thing: :only(:newt) },
  Rule { spell: :only(:summon) },
  Rule { spell: :only(:shrink), thing: :only(:ruler) },
  Rule { spell: :only(:undo) },
  Rule { thing: :only(:ruler) },
  Rule { person: :only(:teacher) },
]

test "whichever needs the rules forbid, in whatever order, a note gives each need once" (
  choices: [u8; 7],
) {
  set_time_limit(5m)
  decisions =
    choices.map(it => Decision { rule: bans_on_fractions[Int(it) % bans_on_fractions.size] })
  check_report(open_after(decisions), decisions)
}
