// Nothing that the head teacher has done is lost by leaving the page.
import test_tabs { open_tab, wait }
import ./games { eventful_term }
import ./inspector { check_report }
import ./playing { last_button, open_after, prepare, saved_text }

with test_tabs

test "any evening's decision is kept, however soon the tab is closed" {
  set_time_limit(2m)
  evening = each(0..12)
  decisions = eventful_term()[..evening + 1]
  tab = open_after(decisions[..evening])
  prepare(tab, decisions[evening])
  tab.click(last_button(decisions[evening]))
  wait(each(0ms, 1s, 2s))
  tab.close()

  reopened = open_tab("/")
  expect reopened.stored(:local, "term") == saved_text(decisions)
  check_report(reopened, decisions)
}
