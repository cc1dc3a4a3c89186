// The picture acts out the day's plan.
import test_tabs { BrowserTab, css, wait }
import ./games { careful_term, idle_term, idle_year }
import ./playing { open_after, saved_text, store_year }
import ./reading { picture }
import ./rules { Rule }
import ./words { Person }
import ./year { Decision }

with test_tabs

test "a day is acted out step by step, and ends with the newt at the report's size" {
  tab = open_after(careful_term()[..2])
  expect picture(tab)
    == "The school at midnight. The newt is in the classroom, and is the size of a grand piano."
  wait(1s)
  expect tab.is_visible("Step 1 of 3, at midnight")
  wait(2200ms)
  expect tab.is_visible("Step 2 of 3, at dawn")
  expect picture(tab)
    == "The school at dawn. The newt is in the kitchen, and is the size of a grand piano."
  wait(5s)
  expect picture(tab)
    == "The school at dusk. The newt is in the kitchen, and is the size of a rhinoceros."
}

test "a step's number holds the picture there, with its own caster" {
  tab = open_after(careful_term()[..3])
  tab.click("Show step 2")
  wait(20s)
  expect tab.texts(css("[aria-current=step] .step-number")) == ["2"]
  expect tab.count(css(".disguised")) == 1
  expect tab.count(css(".pupil-prefect")) == 1 and tab.count(css(".pupil-first_year")) == 0
}

test "the replay can be skipped and started again" {
  tab = open_after(careful_term()[..2])
  tab.click("Skip")
  wait(2s)
  expect tab.is_visible("Nobody has done anything wrong.")
  tab.click("Replay")
  expect tab.is_visible("The day begins.")
}

test "going to bed at a late step is safe, though tomorrow has no such step" {
  tab = open_after(careful_term()[..3])
  tab.click("Show step 3")
  for tile in ["Any person", "Any place", "Any hour"] { tab.click(tile) }
  tab.click("Pin up Rule 4")
  expect tab.is_visible("Overnight, the pupils read the rulebook…")
  wait(3s)
  expect tab.is_visible("Nothing happened.") and tab.count(css(".snore")) == 1
}

test "Mina Quibble is still in the mortarboard at the end of the day" {
  tab = open_after(careful_term()[..7] + [Decision {}, careful_term()[8]])
  tab.click("Skip")
  expect tab.count(css(".pupil-teacher")) == 1 and tab.count(css(".pupil-first_year")) == 0
  expect tab.count(css(".prop-mortarboard")) == 0
}

test "every picture of a day agrees with the report about who has the mortarboard" {
  only_teachers = Rule { person: :all_but(:teacher), thing: :all_but(:mortarboard) }
  fetcher = each(Person.first_year, :prefect, :ghost)
  decisions = idle_term()[..8] + [
    Decision { rule: Rule { person: :all_but(fetcher), thing: :only(:mortarboard) } },
    Decision { rule: each(Rule { place: :only(:tower) }, Rule { place: :only(:classroom) }) },
    Decision { rule: each(none, some(only_teachers)) },
  ]

  tab = open_after(decisions)
  var is_worn = false
  for i, deed in tab.texts(css(".deed")) {
    tab.click("Show step {i + 1}")
    check_hats(tab, is_worn)
    if deed.contains("Summon on the mortarboard") { is_worn = true }
  }

  expect is_worn == (decisions[10].rule is not none)
  tab.click("Replay")
  check_hats(tab, false)
  wait(20s)
  check_hats(tab, is_worn)
  expect tab.count(css(".pupil-first_year, .pupil-teacher")) == 1
}

fn check_hats(tab: BrowserTab, is_worn: Bool) {
  expect tab.count(css(if is_worn { ".pupil-first_year" } else { ".pupil-teacher" })) == 0
  expect (tab.count(css(".prop-mortarboard")) == 0) == is_worn
}

test "a canceled lesson has a sign in its own room" {
  tab = open_after([Decision { rule: Rule { spell: :only(:enlarge) } }])
  expect tab.count(css(".canceled")) == 2
  expect tab.texts(css(".signs-kitchen .canceled")) == ["No Cookery"]
  expect tab.texts(css(".signs-greenhouse .canceled")) == ["No Gardening"]
}

fn is_drawn_in(tab: BrowserTab, figure: Str, room: Str) -> Bool {
  (inner, outer) = (tab.bounding_box(css(figure)), tab.bounding_box(css(room)))
  outer.x <= inner.x < outer.x + outer.width
    and outer.y <= inner.y + inner.height / 2.0 < outer.y + outer.height
}

test "the caster and the newt are drawn in the rooms that the report gives" {
  tab = open_after(careful_term()[..2])
  tab.resize(1440, 900)
  tab.click("Show step 1")
  wait(2s)
  expect is_drawn_in(tab, ".pupil-prefect", ".glass")
  expect is_drawn_in(tab, ".picture .newt", ".wall-classroom")
  tab.click("Show step 3")
  wait(2s)
  expect is_drawn_in(tab, ".picture .newt", ".wall-kitchen")
}

test "the sleeping newt's snores are clear of the blackboard's words, all year" {
  set_time_limit(2m)
  tab = open_after([])
  tab.resize(1440, 900)
  for evening in 0..36 {
    store_year(tab, saved_text(idle_year()[..evening] + [Decision { rule: Rule {} }]))
    wait(2s)
    (snore, lines) = (tab.bounding_box(css(".snore")), tab.bounding_boxes(css(".chalk")))
    expect lines.size == 2 and not lines.any(line => line.overlaps(snore))
  }
}
