// The brief's three promises hold of what the page shows, as inspector.tests reads it.
import test_tabs { open_tab }
import ./games { careful_term, eventful_term, good_year }
import ./inspector { check_notices, check_report, check_stars }
import ./playing { go_to_desk, open_after, pick_day, play_evening, saved_text }
import ./reading { stored_year }
import ./year

with test_tabs

type Evenings = Int where 0 <= it <= 10

test "whatever is decided, the report keeps the three promises" (
  careful_evenings: Evenings,
  then: [year.Decision; 2],
) {
  set_time_limit(5m)
  decisions = careful_term()[..careful_evenings] + then
  tab = open_after(decisions)
  check_report(tab, decisions)
  check_stars(tab, decisions)

  // Yesterday's report still answers to yesterday's rules.
  pick_day(tab, decisions.size - 1)
  check_report(tab, decisions[..decisions.size - 1])
}

type LaterEvenings = Int where 11 <= it <= 34

test "whatever is decided in spring or summer, each report answers to its own day" (
  good_evenings: LaterEvenings,
  then: [year.Decision; 2],
) {
  set_time_limit(10m)
  decisions = good_year()[..good_evenings] + then
  tab = open_after(decisions)
  check_report(tab, decisions)
  check_stars(tab, decisions)
  pick_day(tab, decisions.size - 1)
  check_report(tab, decisions[..decisions.size - 1])
}

test "the good year can be played by the tiles, and each report is still true at the end" {
  set_time_limit(5m)
  decisions = good_year()
  tab = open_tab("/")
  for evening, decision in decisions {
    go_to_desk(tab)
    check_notices(tab, evening + 1)
    play_evening(tab, decision)
    check_report(tab, decisions[..evening + 1])
  }

  expect stored_year(tab) == saved_text(decisions)
  for day in 0..=36 {
    pick_day(tab, day)
    check_report(tab, decisions[..day])
    if day is 12 | 24 | 36 { check_stars(tab, decisions[..day]) }
  }
}

test "each report of a term with repeals is true on the day, and still true at the end" {
  set_time_limit(2m)
  decisions = eventful_term()
  tab = open_tab("/")
  for evening, decision in decisions {
    play_evening(tab, decision)
    check_report(tab, decisions[..evening + 1])
    check_stars(tab, decisions[..evening + 1])
  }

  expect stored_year(tab) == saved_text(decisions)
  for day in 0..=decisions.size {
    pick_day(tab, day)
    check_report(tab, decisions[..day])
  }
}
