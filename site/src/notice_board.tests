import test_tabs { BrowserTab, css, open_tab }
import ./games { careful_term, idle_year, tyrants_term }
import ./playing { open_after, play_evening, sleep_on_it }
import ./reading { inspections }
import ./rules { Rule }
import ./words { Place }
import ./year { Decision }

with test_tabs

test "the timetable says where and when each lesson is, and what it needs" {
  tab = open_tab("/")
  expect tab.texts(css(".lessons h3"))
    == ["Astronomy", "Cookery", "Transformation", "Gardening", "Literature"]
  expect tab.texts(css(".when"))[1] == "Kitchen, dawn"
  expect tab.texts(css(".need"))[3] == "a prefect to enlarge the teapot, to serve two hundred"
  expect tab.count(css(".lessons .stamp")) == 0
}

test "a canceled lesson is stamped, with just its forbidden need struck out" {
  tab = open_after([Decision { rule: Rule { spell: :only(:enlarge), thing: :only(:pumpkin) } }])
  expect tab.texts(css(".need.forbidden"))
    == ["a first-year to enlarge the pumpkin, for the county show"]
  expect tab.texts(css(".lessons .stamp")) == ["Canceled today by Rule 1"]
}

test "a new lesson is on the timetable the evening before" {
  tab = open_after(careful_term()[..4])
  expect tab.texts(css(".lessons li:has(.new) h3")) == ["Dueling"]
}

test "a repeal takes effect the next day" {
  tab = open_after(tyrants_term()[..1])
  tab.click("Rules in force (1)")
  tab.click("Repeal Rule 1")
  expect tab.is_visible("To be repealed tonight: Rule 1") and tab.is_visible("5 lessons canceled")
  sleep_on_it(tab, "No new rule tonight")
  expect tab.is_visible("There are no rules. The school is run on trust.")
  expect tab.count(css(".cancellations li")) == 0 and tab.count(css(".repeals")) == 0
}

test "a repeal can be thought better of" {
  tab = open_after(careful_term()[..3])
  tab.click("Rules in force (3)")
  for button in ["Repeal Rule 3", "Repeal Rule 1", "Repeal Rule 2", "Keep Rule 2"] {
    tab.click(button)
  }

  expect tab.is_visible("To be repealed tonight: Rule 1, Rule 3")
  sleep_on_it(tab, "No new rule tonight")
  expect tab.texts(css(".clause"))
    == ["Rule 2. Nobody may summon the pumpkin outside the kitchen at any hour."]
}

test "amending a rule replaces it with a new one, which may be narrower" {
  tab = open_after(tyrants_term()[..1])
  expect tab.is_disabled("Pin up Rule 2")
  tab.click("Rules in force (1)")
  tab.click("Amend Rule 1")
  tab.click("Newt")
  sleep_on_it(tab, "Pin up Rule 2")
  expect tab.texts(css(".clause"))
    == ["Rule 2. Nobody may cast any spell on the newt anywhere at any hour."]
}

test "each canceled lesson blames its own rule, on the timetable and in the report" {
  tab = open_after([
    Decision { rule: Rule { place: :only(:library) } },
    Decision { rule: Rule { place: :only(:tower) } },
    Decision { rule: Rule { spell: :only(:enlarge), thing: :only(:newt) } },
  ])

  expect tab.texts(css(".lessons .stamp"))
    == ["Canceled today by Rule 2", "Canceled today by Rule 1"]
  expect tab.texts(css(".cancellations strong"))
    == ["Astronomy.", "Rule 2", "Literature.", "Rule 1"]
}

test "a lesson that two rules cancel names and blames both, but is counted once" {
  tab = open_tab("/")
  play_evening(tab, Decision { rule: Rule { thing: :only(:teapot) } })
  play_evening(tab, Decision { rule: Rule { thing: :only(:newt) } })
  expect tab.is_visible("4 lessons canceled")
  expect tab.texts(css(".cancellations li")) == [
    "Astronomy. Dr. Vesper needs a prefect to summon the teapot in the tower at midnight, and Rule 1 forbids it. Dr. Vesper also needs a first-year to summon the newt in the tower at midnight, and Rule 2 forbids it.",
    "Cookery. Mrs. Dollop needs a prefect to enlarge the teapot in the kitchen at dawn, and Rule 1 forbids it.",
    "Transformation. Professor Otherwise needs a teacher to undo the teapot in the classroom at noon, and Rule 1 forbids it. Professor Otherwise also needs a prefect to transform the newt in the classroom at noon, and Rule 2 forbids it.",
    "Gardening. Miss Mulch needs a teacher to summon the teapot in the greenhouse at teatime, and Rule 1 forbids it.",
  ]

  (one, both) = ("Canceled today by Rule 1", "Canceled today by Rule 1, Rule 2")
  expect tab.texts(css(".lessons .stamp")) == [both, one, both, one]

  for _ in 0..10 { play_evening(tab, Decision {}) }
  expect inspections(tab)[0][2] == "26 of 80"
  expect tab.has_text(css(".handbook li:first-child"), "Blamed for 48 lost lessons.")
  expect tab.has_text(css(".handbook li:last-child"), "Blamed for 28 lost lessons.")
}

test "a note gives a need once for two rules running that forbid it" {
  tab = open_after([
    Decision { rule: Rule { place: :only(:library) } },
    Decision { rule: Rule { hour: :only(:dusk) } },
  ])

  expect tab.texts(css(".cancellations li")) == [
    "Literature. Mr. Folio needs a first-year to transform the pumpkin in the library at dusk, and Rule 1 forbids it. So does Rule 2.",
  ]
}

const newt_in_tower = Rule { thing: :only(:newt), place: :only(:tower) }
const teapot = Rule { thing: :only(:teapot) }

fn open_after_pinning(rules: [Rule]) -> BrowserTab {
  tab = open_tab("/")
  for rule in rules { play_evening(tab, Decision { rule }) }
  tab
}

test "a note gives each need once, with all of its rules, while the stamp keeps them in order" {
  tab = open_after_pinning([
    newt_in_tower,
    teapot,
    Rule { spell: :only(:summon), thing: :only(:newt) },
  ])
  note = "Astronomy. Dr. Vesper needs a first-year to summon the newt in the tower at midnight, and Rule 1 forbids it. So does Rule 3. Dr. Vesper also needs a prefect to summon the teapot in the tower at midnight, and Rule 2 forbids it."
  expect tab.texts(css(".cancellations li"))[0] == note
  expect tab.texts(css(".lessons .stamp"))[0] == "Canceled today by Rule 1, Rule 2, Rule 3"
  play_evening(tab, Decision { rule: Rule { person: :only(:prefect), spell: :only(:summon) } })
  expect tab.texts(css(".cancellations li"))[0] == "{note} So does Rule 4."
}

test "a rule that forbids two needs goes with the lesson's first, wherever the note gives that" {
  tab = open_after_pinning([teapot, newt_in_tower, Rule { spell: :only(:summon) }])
  expect tab.texts(css(".cancellations li"))[0]
    == "Astronomy. Dr. Vesper needs a prefect to summon the teapot in the tower at midnight, and Rule 1 forbids it. Dr. Vesper also needs a first-year to summon the newt in the tower at midnight, and Rule 2 forbids it. So does Rule 3."
}

test "the evening before a move, the board has tomorrow's timetable, and marks what moves" {
  tab = open_after(idle_year()[..24])
  tab.click("Go on to summer")
  expect tab.texts(css(".newt-room p"))
    == ["Tomorrow the newt starts in the library.", "Moves tomorrow from the kitchen"]
  expect tab.texts(css(".lessons li > :first-child")) == [
    "Cookery Greenhouse, dawn",
    "Fractions Classroom, dawn",
    "Dueling Greenhouse, noon",
    "History Tower, noon",
    "Deportment Kitchen, noon",
    "Transformation Library, teatime",
    "Gardening Greenhouse, teatime",
    "Astronomy Tower, dusk",
    "Literature Library, dusk",
  ]

  expect tab.texts(css(".lessons li:has(.stamp) :is(h3, .stamp)"))
    == ["Transformation", "Moves tomorrow from noon"]
  sleep_on_it(tab, "No new rule tonight")
  expect tab.is_visible("Tomorrow the newt starts in the library.")
    and tab.count(css(".stamp, .arrival")) == 0
  expect tab.is_visible(
    "The newt began the term the size of a sofa, thanks to a holiday at the vet’s."
  )
  sleep_on_it(tab, "No new rule tonight")
  expect not tab.screen().contains("the vet")
}

test "a lesson's stamp is about today's room, and its struck needs about tomorrow's" {
  (room, stamps, struck) = each((Place.classroom, 1, 0), (Place.library, 0, 1))
  rule = Rule { spell: :only(:transform), thing: :only(:newt), place: :only(room) }
  tab = open_after(idle_year()[..17] + [Decision { rule }])
  expect tab.texts(css(".lessons .new"))
    == ["Moves tomorrow from the kitchen", "Moves tomorrow from the classroom"]
  expect tab.count(css(".stamp:not(.new)")) == stamps
    and tab.count(css(".need.forbidden")) == struck
}
