// Nothing that the head teacher has done is lost by leaving the page.
import test_tabs { BrowserTab, css, open_tab, wait }
import ./games { eventful_term, good_year }
import ./inspector { check_report }
import ./playing { last_button, open_after, prepare, rules_in_force, saved_text }
import ./reading { stored_year }

with test_tabs

test "any evening's decision is kept, however soon the tab is closed" {
  set_time_limit(5m)
  (year, evening) = if each(false, true) {
    (good_year(), each(12, 24, 35))
  } else {
    (eventful_term(), each(0..12))
  }

  decisions = year[..evening + 1]
  tab = open_after(decisions[..evening])
  prepare(tab, decisions[evening])
  tab.click(last_button(decisions[evening]))
  wait(each(0ms, 1s, 2s))
  tab.close()

  reopened = open_tab("/")
  expect stored_year(reopened) == saved_text(decisions)
  check_report(reopened, decisions)
}

type Evening = Int where 0 <= it < 12

// Presses one of the controls that are offered for preparing a decision, whichever they are.
fn press(tab: BrowserTab, choice: u8) {
  controls = tab.texts(css(".desk .tile"))
    + tab.texts(css(".clause strong")).flat_map(title => {
      rule = title.strip_suffix(".") else panic("a rule's number ends with a period")
      ["Amend {rule}", css("[aria-label$=\"{rule}\"]:last-child")]
    })
    + ["person", "spell", "object", "place", "hour"].map(row => "All but this {row}")

  control = controls[Int(choice) % controls.size]
  if tab.is_enabled(control) { tab.click(control) }
}

test "whatever is on the desk is there when the page is next opened" (
  evening: Evening,
  choices: [u8; 4],
) {
  set_time_limit(10m)
  tab = open_after(eventful_term()[..evening])
  tab.click(rules_in_force())
  for choice in choices { press(tab, choice) }
  expect stored_year(tab) == saved_text(eventful_term()[..evening])
  desk = tab.texts(css(".desk"))
  tab.close()
  expect open_tab("/").texts(css(".desk")) == desk
}
