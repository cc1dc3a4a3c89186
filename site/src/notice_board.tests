// The notice board has tomorrow's timetable, and marks what's canceled, new or moving.
import test_tabs { css, open_tab }
import ./games { careful_term, idle_year }
import ./playing { open_after, sleep_on_it }
import ./rules { Rule }
import ./words { Place }
import ./year { Decision }

with test_tabs

test "the timetable says where and when each lesson is, and what it needs" {
  tab = open_tab("/")
  expect tab.texts(css(".lessons h3"))
    == ["Astronomy", "Cookery", "Transformation", "Gardening", "Literature"]
  expect tab.texts(css(".when"))[1] == "Kitchen, dawn"
  expect tab.texts(css(".need"))[3] == "a prefect to enlarge the teapot, to serve two hundred"
  expect tab.count(css(".lessons .stamp")) == 0
}

test "a canceled lesson is stamped, with just its forbidden need struck out" {
  tab = open_after([Decision { rule: Rule { spell: :only(:enlarge), thing: :only(:pumpkin) } }])
  expect tab.texts(css(".need.forbidden"))
    == ["a first-year to enlarge the pumpkin, for the county show"]
  expect tab.texts(css(".lessons .stamp")) == ["Canceled today by Rule 1"]
}

test "a new lesson is on the timetable the evening before" {
  tab = open_after(careful_term()[..4])
  expect tab.texts(css(".lessons li:has(.new) h3")) == ["Dueling"]
}

test "the evening before a move, the board has tomorrow's timetable, and marks what moves" {
  tab = open_after(idle_year()[..24])
  tab.click("Go on to summer")
  expect tab.texts(css(".newt-room p"))
    == ["Tomorrow the newt starts in the library.", "Moves tomorrow from the kitchen"]
  expect tab.texts(css(".lessons li > :first-child")) == [
    "Cookery Greenhouse, dawn",
    "Fractions Classroom, dawn",
    "Dueling Greenhouse, noon",
    "History Tower, noon",
    "Deportment Kitchen, noon",
    "Transformation Library, teatime",
    "Gardening Greenhouse, teatime",
    "Astronomy Tower, dusk",
    "Literature Library, dusk",
  ]

  expect tab.texts(css(".lessons li:has(.stamp) :is(h3, .stamp)"))
    == ["Transformation", "Moves tomorrow from noon"]
  sleep_on_it(tab, "No new rule tonight")
  expect tab.is_visible("Tomorrow the newt starts in the library.")
    and tab.count(css(".stamp, .arrival")) == 0
  expect tab.is_visible(
    "The newt began the term the size of a sofa, thanks to a holiday at the vet’s."
  )
  sleep_on_it(tab, "No new rule tonight")
  expect not tab.screen().contains("the vet")
}

test "a lesson's stamp is about today's room, and its struck needs about tomorrow's" {
  (room, stamps, struck) = each((Place.classroom, 1, 0), (Place.library, 0, 1))
  rule = Rule { spell: :only(:transform), thing: :only(:newt), place: :only(room) }
  tab = open_after(idle_year()[..17] + [Decision { rule }])
  expect tab.texts(css(".lessons .new"))
    == ["Moves tomorrow from the kitchen", "Moves tomorrow from the classroom"]
  expect tab.count(css(".stamp:not(.new)")) == stamps
    and tab.count(css(".need.forbidden")) == struck
}
