import test_tabs { BrowserTab, open_blank_tab }
import ./playing { report_title, sleep_on_it }

with test_tabs

const lost = "Your saved term couldn't be read, so this is a new one."

fn open_with(text: Str) -> BrowserTab {
  tab = open_blank_tab()
  tab.store(:local, "term", text)
  tab.visit("/")
  tab
}

test "the page says that a term couldn't be read, until the first night" {
  tab = open_with("nonsense")
  expect report_title(tab)[0] == "Incident report · before term"
  expect tab.is_visible(lost)
  sleep_on_it(tab, "Pin up Rule 1")
  expect not tab.is_visible(lost)
  tab.reload()
  expect report_title(tab)[0] == "Incident report · day 1"
  expect not tab.is_visible(lost)
}
