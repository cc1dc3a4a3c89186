// The head teacher is told of every night that isn't saved.
import test_tabs { BrowserTab, wait }
import ./games { careful_term }
import ./playing { open_after, play_evening, prepare, report_title, sleep_on_it, try_again_from }

with test_tabs

fn warnings(tab: BrowserTab) -> Int {
  tab.screen().split_text("Your changes couldn't be saved on this device.").list().size - 1
}

fn open_day_3_with_storage_full() -> BrowserTab {
  tab = open_after(careful_term()[..3])
  tab.set_storage_full(true)
  tab
}

test "a night brings the warning back, a tile doesn't, and it goes once the year is saved" {
  tab = open_day_3_with_storage_full()
  play_evening(tab, careful_term()[3])
  tab.click("Dismiss")
  prepare(tab, careful_term()[4])
  expect warnings(tab) == 0
  sleep_on_it(tab, "Pin up Rule 5")
  expect warnings(tab) == 1
  sleep_on_it(tab, "No new rule tonight")
  expect warnings(tab) == 1

  tab.set_storage_full(false)
  play_evening(tab, careful_term()[6])
  expect warnings(tab) == 0
  tab.reload()
  expect report_title(tab)[0] == "Incident report · day 7"
}

test "trying again brings the warning back" {
  tab = open_day_3_with_storage_full()
  for decision in careful_term()[3..5] { play_evening(tab, decision) }
  tab.click("Dismiss")
  expect warnings(tab) == 0
  try_again_from(tab, "Day 4: a gold star")
  expect report_title(tab)[0] == "Incident report · day 4" and warnings(tab) == 1
}
