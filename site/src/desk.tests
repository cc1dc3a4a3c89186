// Putting a rule together from the tiles, and pinning it up.
import test_tabs { css, open_tab, wait }
import ./games { careful_term }
import ./playing { open_after, sleep_on_it }
import ./reading { report_title }

with test_tabs

test "the first draft is so narrow that the pupils just wait until dawn" {
  tab = open_tab("/")
  expect tab.texts(css(".draft"))
    == ["No first-year may enlarge the newt in the classroom at midnight."]
  expect tab.texts(css(".advice"))
    == ["This would have stopped today’s plan at step 1. They may have others."]
  sleep_on_it(tab, "Pin up Rule 1")
  expect tab.texts(css(".deed"))
    == ["Mina Quibble (first-year) cast Enlarge on the newt in the classroom at dawn."]
  expect tab.texts(css(".excuse")) == ["“Rule 1 says ‘at midnight.’ It was dawn. I checked.”"]
  expect tab.texts(css(".draft"))
    == ["No first-year may enlarge the newt in the classroom at dawn."]
}

test "each row of tiles changes its own word, and the rule that's pinned up is the draft" {
  tab = open_tab("/")
  for tile in ["Prefect", "Summon", "Teapot", "Tower", "Any hour"] { tab.click(tile) }
  expect tab.texts(css(".draft")) == ["No prefect may summon the teapot in the tower at any hour."]
  expect tab.texts(css(".advice")) == ["This wouldn’t have stopped today’s plan."]
  sleep_on_it(tab, "Pin up Rule 1")
  tab.click(css(".report summary"))
  expect tab.texts(css(".in-force li"))
    == ["Rule 1. No prefect may summon the teapot in the tower at any hour."]
  expect tab.is_visible("1 lesson canceled")
}

test "'all but' lights every other tile, and stays on when another is picked" {
  tab = open_tab("/")
  tab.click("All but this place")
  tab.click("Tower")
  expect tab.texts(css(".draft .slot-place")) == ["outside the tower"]
  expect tab.texts(css(".slot-place .caught")) == ["Classroom", "Library", "Kitchen", "Greenhouse"]
  tab.click("Any place")
  expect tab.is_disabled("All but this place") and not tab.is_checked("All but this place")
  tab.click("Library")
  expect tab.texts(css(".slot-place .caught")) == ["Library"]
}

test "a new word can be used on the evening before it comes" {
  tab = open_after(careful_term()[..3])
  expect not tab.is_visible("Mirror") and tab.count(css(".arrival")) == 0
  sleep_on_it(tab, "No new rule tonight")
  expect tab.is_visible("Mirror") and tab.has_text(css(".arrival"), "A mirror is being delivered")
}

test "a rule that adds nothing can't be pinned up" {
  tab = open_after(careful_term()[..1])
  expect not tab.is_disabled("Pin up Rule 2")
  for tile in ["Enlarge", "Newt"] { tab.click(tile) }
  expect tab.texts(css(".advice")) == ["Rule 1 already forbids all of that."]
  expect tab.is_disabled("Pin up Rule 2")
}

test "the desk is shut for the night, so a double click passes only one" {
  tab = open_tab("/")
  tab.double_click("Pin up Rule 1")
  expect tab.is_disabled("No new rule tonight") and tab.is_disabled("Tower")
  wait(10s)
  expect report_title(tab)[0] == "Incident report · day 1"
}

test "the desk warns of a narrow draft, and says which step a wider one stops" {
  tab = open_after(careful_term()[..2])
  expect tab.texts(css(".advice"))
    == ["This bans only that exact spell. Try “Any” in a row or two."]
  for tile in ["Any person", "Newt", "Any hour"] { tab.click(tile) }
  expect tab.texts(css(".advice"))
    == ["This would have stopped today’s plan at step 2. They may have others."]
}

test "each evening's tiles are just the words that the school will have tomorrow" {
  (evening, new_words) = each(
    (3, ""),
    (4, "Mirror"),
    (5, "Mirror"),
    (6, "Shrink Mirror Ruler"),
    (7, "Shrink Mirror Ruler"),
    (8, "Shrink Mirror Ruler Mortarboard"),
    (9, "Shrink Mirror Ruler Mortarboard"),
    (10, "Ghost Shrink Mirror Ruler Mortarboard Clock"),
  )

  at_first = open_tab("/", browser: "new").texts(css(".tiles .tile"))
  expect at_first.size == 3 + 4 + 3 + 5 + 5
  tiles = open_after(careful_term()[..evening]).texts(css(".tiles .tile"))
  expect tiles.filter(tile => at_first.has(tile)) == at_first
  expect tiles.filter(tile => not at_first.has(tile)).join(" ") == new_words
}

test "after a quiet day the desk has no plan to try, and announces tomorrow's mirror" {
  tab = open_after(careful_term()[..4])
  expect tab.texts(css(".advice")) == ["Rule 4 already forbids all of that."]
  tab.click("Summon")
  expect tab.texts(css(".draft"))
    == ["No first-year may summon the teapot in the classroom at noon."]
  expect tab.texts(css(".advice")) == ["Today was quiet, so there’s no plan to try this on."]
  expect tab.texts(css(".arrival"))
    == ["New tomorrow: A mirror is being delivered, for Dueling. Spells bounce off it."]
  expect tab.texts(css(".lessons li:has(.stamp) :is(h3, .stamp)")) == ["Dueling", "Starts tomorrow"]
}
