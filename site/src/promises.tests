import test_tabs { css, open_tab }
import ./games { careful_term, eventful_term, good_year, idle_year }
import ./inspector { check_notices, check_report, check_stars, classes_on }
import ./lessons { Lesson }
import ./playing { go_to_desk, last_button, open_after, pick_day, play_evening, saved_text, sleep_on_it, try_again_from }
import ./reading { stored_year }
import ./rules { Rule }
import ./year { Decision }

with test_tabs

type Evenings = Int where 0 <= it <= 10

test "whatever is decided, the report keeps the three promises" (
  careful_evenings: Evenings,
  then: [Decision; 2],
) {
  set_time_limit(5m)
  decisions = careful_term()[..careful_evenings] + then
  tab = open_after(decisions)
  check_report(tab, decisions)
  check_stars(tab, decisions)

  // Yesterday's report still answers to yesterday's rules.
  pick_day(tab, decisions.size - 1)
  check_report(tab, decisions[..decisions.size - 1])
}

type LaterEvenings = Int where 11 <= it <= 34

test "whatever is decided in spring or summer, each report answers to its own day" (
  good_evenings: LaterEvenings,
  then: [Decision; 2],
) {
  set_time_limit(10m)
  decisions = good_year()[..good_evenings] + then
  tab = open_after(decisions)
  check_report(tab, decisions)
  check_stars(tab, decisions)
  pick_day(tab, decisions.size - 1)
  check_report(tab, decisions[..decisions.size - 1])
}

test "the good year can be played by the tiles, and each report is still true at the end" {
  set_time_limit(5m)
  decisions = good_year()
  tab = open_tab("/")
  for evening, decision in decisions {
    go_to_desk(tab)
    check_notices(tab, evening + 1)
    play_evening(tab, decision)
    check_report(tab, decisions[..evening + 1])
  }

  expect stored_year(tab) == saved_text(decisions)
  for day in 0..=36 {
    pick_day(tab, day)
    check_report(tab, decisions[..day])
    if day is 12 | 24 | 36 { check_stars(tab, decisions[..day]) }
  }
}

test "each evening of the good year can be tried again, and its desk leads to the same day" {
  set_time_limit(5m)
  decisions = good_year()
  tab = open_after(decisions)
  for day in reverse 0..36 {
    try_again_from(tab, day)
    check_report(tab, decisions[..day])
    go_to_desk(tab)
    sleep_on_it(tab, last_button(decisions[day]))
    expect stored_year(tab) == saved_text(decisions[..day + 1])
    try_again_from(tab, day)
  }
}

test "each report of a term with repeals is true on the day, and still true at the end" {
  set_time_limit(2m)
  decisions = eventful_term()
  tab = open_tab("/")
  for evening, decision in decisions {
    play_evening(tab, decision)
    check_report(tab, decisions[..evening + 1])
    check_stars(tab, decisions[..evening + 1])
  }

  expect stored_year(tab) == saved_text(decisions)
  for day in 0..=decisions.size {
    pick_day(tab, day)
    check_report(tab, decisions[..day])
  }
}

test "a ban on any one need cancels its lesson alone, and the note gives that need" {
  set_time_limit(2m)
  day = each(11, 36)
  acts = Lesson.all.flat_map(lesson => lesson.acts(day))
  expect acts.size == 20 and classes_on(day).sum(lesson => lesson.needs().size) == 20
  decisions = idle_year()[..day - 1] + [Decision { rule: Rule.against(acts[each(0..20)]) }]
  tab = open_after(decisions)
  expect tab.is_visible("1 lesson canceled")
  check_report(tab, decisions)
}

// Fractions has four needs, and each of these bans one or more of them.
const bans_on_fractions = [
  Rule { spell: :only(:shrink), thing: :only(:newt) },
  Rule { spell: :only(:summon) },
  Rule { spell: :only(:shrink), thing: :only(:ruler) },
  Rule { spell: :only(:undo) },
  Rule { thing: :only(:ruler) },
  Rule { person: :only(:teacher) },
]

test "whichever needs the rules forbid, in whatever order, a note gives each need once" (
  choices: [u8; 7],
) {
  set_time_limit(5m)
  decisions =
    choices.map(it => Decision { rule: bans_on_fractions[Int(it) % bans_on_fractions.size] })
  check_report(open_after(decisions), decisions)
}

test "random clicks and reloads never break the page" {
  set_time_limit(5m)
  open_after(good_year()[..each(0, 3, 11, 24, 35)]).run_random_steps(80)
}

test "the page fits a phone, at the start, in the middle and at the end" {
  set_time_limit(5m)
  tab = open_after(good_year()[..each(0, 10, 12, 18, 36)])
  tab.resize(340, 700)
  expect not tab.overflows_horizontally(css("html"))
}

test "no button covers any words, at any width" {
  set_time_limit(5m)
  tab = open_after((eventful_term() + idle_year())[..each(10, 12, 18, 24)])
  pick_day(tab, 5)
  for width in [340, 390, 700, 1000, 1280] {
    tab.resize(width, 700)
    words = tab.bounding_boxes(css("h1, h2, h3, p"))
    for button in tab.bounding_boxes(css("button")) {
      expect not words.any(it => it.overlaps(button))
    }
  }
}
