import test_tabs { css, wait }
import ./games { careful_term, eventful_term, good_year }
import ./playing { open_after }
import ./printer { Printer }

type FakePrinter {}

FakePrinter is Printer {
  fn print(self) {}
}

test "the Print button asks for one printout" with test_tabs, Printer = FakePrinter {} {
  tab = open_after(careful_term())
  expect Printer.print.calls.size == 0
  tab.click("Print")
  expect Printer.print.calls.size == 1
}

// The widths are those of an A4 sheet inside its margins, upright and on its side.
test "the printout has the whole handbook across the sheet, and nothing else" with test_tabs {
  set_time_limit(2m)
  width = each(718, 1047)
  (decisions, rules) = each((eventful_term(), 11), (good_year()[..29].list(), 16))
  tab = open_after(decisions)
  tab.click("Handbook")
  tab.resize(width, 700)
  tab.set_dark_mode(true)
  on_screen = tab.texts(css(".handbook > :not(footer, .onward)"))
  expect tab.count(css(".handbook li")) == rules

  // This leaves a toast on the screen.
  tab.click("Copy as text")
  wait(1s)
  expect tab.is_visible("The handbook has been copied.")

  tab.set_printing(true)
  expect tab.screen() == "at /\n{on_screen.join(" ")}"

  sheet = tab.bounding_box(css(".handbook"))
  expect sheet.y == tab.bounding_box(css("html")).y and sheet.width > 0.9 * F64(width)
  expect not tab.overflows_horizontally(css("html"))
  for rule in tab.bounding_boxes(css(".handbook li")) {
    expect rule.y + rule.height <= sheet.y + sheet.height
  }
}

test "before there's a handbook, the day's report can be printed" with test_tabs {
  set_time_limit(2m)
  tab = open_after(careful_term()[..2])
  tab.set_printing(true)
  expect tab.is_visible("Incident report · day 2") and tab.count(css(".deed")) == 3
}
