// Saved text that can't be read is set aside, and the page says so of a year.
import test_tabs { css, open_tab, wait }
import ./games { careful_term, idle_term, idle_year }
import ./playing {
  open_after, open_with, saved_text, sleep_on_it, start_again, store_desk, store_year,
}
import ./reading { report_title, stored_year }

with test_tabs

const lost = "Your saved term couldn't be read, so this is a new one."

test "the page says that a year couldn't be read, until the first night" {
  tab = open_with("nonsense")
  expect report_title(tab)[0] == "Incident report · before term"
  expect tab.is_visible(lost)
  sleep_on_it(tab, "Pin up Rule 1")
  expect not tab.is_visible(lost)
  tab.reload()
  expect report_title(tab)[0] == "Incident report · day 1"
  expect not tab.is_visible(lost)
}

test "however a year is damaged, the message stays until it's dismissed, and the text is kept" {
  set_time_limit(2m)
  whole = saved_text(careful_term())
  damaged = each(
    "nonsense",
    whole.first_bytes(100),
    whole.replace("newt", "toad"),
    saved_text(idle_year() + idle_term()[..1]),
    "",
    "null",
    `{"decisions":3}`,
  )

  tab = open_with(damaged)
  tab.click("Tower")
  tab.reload()
  expect report_title(tab)[0] == "Incident report · before term"
  tab.click("Prefect")
  wait(10m)
  expect tab.is_visible(lost)
  tab.click(each("Noted", "Dismiss"))
  tab.click("Dusk")
  wait(1s)
  expect not tab.is_visible(lost)
  expect stored_year(tab) == damaged
}

test "a first visit says nothing of a lost year" { expect not open_tab("/").is_visible(lost) }

test "the message is gone after a night and after Start again, even if neither could be saved" {
  tab = open_with("nonsense")
  tab.set_storage_full(each(false, true))
  expect tab.is_visible(lost)
  sleep_on_it(tab, "No new rule tonight")
  expect not tab.is_visible(lost)
  start_again(tab)
  expect report_title(tab)[0] == "Incident report · before term"
  expect not tab.is_visible(lost)
}

test "a tab that's open when its year is damaged has lost nothing, and saves it again at night" {
  tab = open_after(idle_term()[..2])
  store_year(tab, "nonsense", is_heard: each(true, false))
  tab.click("Tower")
  expect report_title(tab)[0] == "Incident report · day 2"
  expect not tab.is_visible(lost)
  sleep_on_it(tab, "No new rule tonight")
  expect stored_year(tab) == saved_text(idle_term()[..3])
}

test "the tiles work when the desk can't be read or saved" {
  tab = open_tab("/")
  store_desk(tab, "nonsense")
  tab.reload()
  tab.set_storage_full(each(false, true))
  for tile in ["Prefect", "Tower"] { tab.click(tile) }
  expect tab.texts(css(".draft")) == ["No prefect may enlarge the newt in the tower at midnight."]
}
