// The head teacher is told of every night that isn't saved.
import test_tabs { BrowserTab, css }
import ./games { careful_term }
import ./inspector { square }
import ./playing {
  open_after, play_evening, prepare, report_title, rules_in_force, sleep_on_it, try_again_from,
}

with test_tabs

fn warnings(tab: BrowserTab) -> Int {
  tab.screen().split_text("Your changes couldn't be saved on this device.").list().size - 1
}

fn open_day_3_with_storage_full() -> BrowserTab {
  tab = open_after(careful_term()[..3])
  tab.set_storage_full(true)
  tab
}

test "a night brings the warning back, a tile doesn't, and it goes once the year is saved" {
  tab = open_day_3_with_storage_full()
  play_evening(tab, careful_term()[3])
  tab.click("Dismiss")
  prepare(tab, careful_term()[4])
  expect warnings(tab) == 0
  sleep_on_it(tab, "Pin up Rule 5")
  expect warnings(tab) == 1
  sleep_on_it(tab, "No new rule tonight")
  expect warnings(tab) == 1

  tab.set_storage_full(false)
  play_evening(tab, careful_term()[6])
  expect warnings(tab) == 0
  tab.reload()
  expect report_title(tab)[0] == "Incident report · day 7"
}

test "trying again brings the warning back" {
  tab = open_day_3_with_storage_full()
  for decision in careful_term()[3..5] { play_evening(tab, decision) }
  tab.click("Dismiss")
  expect warnings(tab) == 0
  try_again_from(tab, "Day 4: a gold star")
  expect report_title(tab)[0] == "Incident report · day 4" and warnings(tab) == 1
}

type Move = night | try_again | start_again | tile | repeal | dismiss | fill_or_empty_storage

// What the player should have been told, worked out from the rules in README.md.
data Told {
  day: Int,
  is_full: Bool,
  is_year_unsaved: Bool = false,
  is_desk_unsaved: Bool = false,
  is_warned: Bool = false,
}

fn Told.change_year(edit self, day: Int) {
  self = Told { day, is_full: @is_full, is_year_unsaved: @is_full, is_warned: @is_full }
}

fn Told.change_desk(edit self) {
  if @is_year_unsaved { return }
  if not (@is_full and @is_desk_unsaved) { @is_warned = @is_full }
  @is_desk_unsaved = @is_full
}

// A move that the page doesn't offer just now is passed over.
fn make_move(tab: BrowserTab, move: Move, edit told: Told) {
  match move {
    :night => {
      sleep_on_it(tab, "No new rule tonight")
      told.change_year(told.day + 1)
    }
    :try_again if told.day > 0 => {
      try_again_from(tab, css(square(told.day - 1)))
      told.change_year(told.day - 1)
    }
    :start_again if told.day > 0 => {
      for button in ["Start again", "Feed the newt"] { tab.click(button) }
      told.change_year(0)
    }
    :tile => {
      tab.click(if tab.texts(css(".draft .slot-hour")) == ["at dusk"] { "Dawn" } else { "Dusk" })
      told.change_desk()
    }
    :repeal if tab.is_visible("Amend Rule 1") => {
      tab.click(if tab.is_visible("Keep Rule 1") { "Keep Rule 1" } else { "Repeal Rule 1" })
      told.change_desk()
    }
    :dismiss if told.is_warned => {
      tab.click("Dismiss")
      told.is_warned = false
    }
    :fill_or_empty_storage => {
      told.is_full = not told.is_full
      tab.set_storage_full(told.is_full)
    }
    else => {}
  }
}

fn check_warnings(moves: [Move]) {
  tab = open_day_3_with_storage_full()
  tab.click(rules_in_force())
  var told = Told { day: 3, is_full: true }
  for move in moves {
    always(() => warnings(tab) <= 1, () => make_move(tab, move, edit told))
    expect warnings(tab) == if told.is_warned { 1 } else { 0 }
  }
}

test "whichever change raised the warning, only a change to the year brings it back" {
  set_time_limit(2m)
  changes = Move.all[..5]
  check_warnings([changes[each(0..5)], :dismiss, changes[each(0..5)]])
}

test "whatever is played, saved or dismissed, the warning shows just when it should" (
  moves: [Move; 8],
) {
  set_time_limit(5m)
  check_warnings(moves)
}
