// The page fits a phone, and no button covers any words.
import test_tabs { css }
import ./games { careful_term, eventful_term, good_year, idle_year }
import ./playing { open_after, pick_day }

with test_tabs

test "the page fits a phone, at the start, in the middle and at the end" {
  set_time_limit(5m)
  tab = open_after(good_year()[..each(0, 10, 12, 18, 36)])
  tab.resize(340, 700)
  expect not tab.overflows_horizontally(css("html"))
}

test "no button covers any words, at any width" {
  set_time_limit(5m)
  tab = open_after((eventful_term() + idle_year())[..each(10, 12, 18, 24)])
  pick_day(tab, 5)
  for width in [340, 390, 700, 1000, 1280] {
    tab.resize(width, 700)
    words = tab.bounding_boxes(css("h1, h2, h3, p"))
    for button in tab.bounding_boxes(css("button")) {
      expect not words.any(it => it.overlaps(button))
    }
  }
}

test "on a phone, the way back doesn't cover an old report's date" {
  set_time_limit(2m)
  tab = open_after(careful_term()[..2])
  tab.resize(340, 700)
  pick_day(tab, 0)
  expect not tab.bounding_box("Back to day 2").overlaps(tab.bounding_box(css(".report .eyebrow")))
}
