// When the browser won't save, play goes on, and the head teacher is told of every unsaved night.
import test_tabs { BrowserTab, css, open_tab, wait }
import ./games { careful_term }
import ./playing {
  open_after, play_evening, prepare, rules_in_force, saved_text, sleep_on_it, start_again,
  try_again_from,
}
import ./reading { all_saved, desk_lines, report_title, stored_year, unsaved_warnings }
import ./year { Decision }

with test_tabs

test "the game goes on when the browser can't save it" {
  tab = open_tab("/")
  tab.set_storage_full(true)
  sleep_on_it(tab, "Pin up Rule 1")
  sleep_on_it(tab, "Pin up Rule 2")
  expect report_title(tab)[0] == "Incident report · day 2"
}

test "a desk that can't be saved says so once, and is saved whole when there's room" {
  tab = open_tab("/")
  tab.set_storage_full(true)
  for tile in ["Prefect", "Tower"] { tab.click(tile) }
  wait(1m)
  expect unsaved_warnings(tab) == 1
  tab.set_storage_full(false)
  tab.click("Dusk")
  wait(1s)
  expect unsaved_warnings(tab) == 0
  tab.reload()
  expect tab.texts(css(".draft")) == ["No prefect may enlarge the newt in the tower at dusk."]
}

test "trying again works when the browser can't save it" {
  tab = open_after(careful_term()[..3])
  before = all_saved(tab)
  tab.set_storage_full(true)
  try_again_from(tab, 1)
  expect all_saved(tab) == before
  expect desk_lines(tab) == [
    "Rule 2 · your draft for day 2",
    "Nobody may summon the pumpkin outside the kitchen at any hour.",
  ]

  tab.set_storage_full(false)
  sleep_on_it(tab, "Pin up Rule 2")
  expect stored_year(tab) == saved_text(careful_term()[..2])
}

fn open_day_3_with_storage_full() -> BrowserTab {
  tab = open_after(careful_term()[..3])
  tab.set_storage_full(true)
  tab
}

test "a night brings the warning back, a tile doesn't, and it goes once the year is saved" {
  tab = open_day_3_with_storage_full()
  play_evening(tab, careful_term()[3])
  tab.click("Dismiss")
  prepare(tab, careful_term()[4])
  expect unsaved_warnings(tab) == 0
  sleep_on_it(tab, "Pin up Rule 5")
  expect unsaved_warnings(tab) == 1
  sleep_on_it(tab, "No new rule tonight")
  expect unsaved_warnings(tab) == 1

  tab.set_storage_full(false)
  play_evening(tab, careful_term()[6])
  expect unsaved_warnings(tab) == 0
  tab.reload()
  expect report_title(tab)[0] == "Incident report · day 7"
}

test "trying again brings the warning back" {
  tab = open_day_3_with_storage_full()
  for decision in careful_term()[3..5] { play_evening(tab, decision) }
  tab.click("Dismiss")
  expect unsaved_warnings(tab) == 0
  try_again_from(tab, 4)
  expect report_title(tab)[0] == "Incident report · day 4" and unsaved_warnings(tab) == 1
}

test "starting again brings back a warning that was noted, and leaves the saved year as it was" {
  tab = open_day_3_with_storage_full()
  sleep_on_it(tab, "No new rule tonight")
  tab.click("Noted")
  expect unsaved_warnings(tab) == 0
  start_again(tab)
  expect report_title(tab)[0] == "Incident report · before term" and unsaved_warnings(tab) == 1
  tab.reload()
  expect report_title(tab)[0] == "Incident report · day 3"
}

type Move = night | try_again | start_again | tile | repeal | dismiss | fill_or_empty_storage

// What's played and what's saved, and whether README.md's rules call for the warning.
data Model {
  played: List<Decision>,
  saved: List<Decision>,
  repeals: List<Int> = [],
  is_full: Bool = true,
  is_desk_unsaved: Bool = false,
  is_warned: Bool = false,
}

fn Model.pass_night(edit self) {
  @played.push(Decision { repeals: @repeals })
  @repeals = []
  if not @is_full { @saved = @played }
  @is_desk_unsaved = false
  @is_warned = @saved != @played
}

// This sets the desk too, so there's something to save even on the day that was saved last.
fn Model.go_back(edit self, day: Int) {
  @repeals = @played[day].repeals
  @played.truncate(day)
  if not @is_full { @saved = @played }
  @is_desk_unsaved = @is_full
  @is_warned = @is_full
}

fn Model.change_desk(edit self) {
  if @saved != @played { return }
  if not (@is_full and @is_desk_unsaved) { @is_warned = @is_full }
  @is_desk_unsaved = @is_full
}

// A move that the page doesn't offer just now is passed over.
fn make_move(tab: BrowserTab, move: Move, edit model: Model) {
  day = model.played.size
  match move {
    :night => {
      sleep_on_it(tab, "No new rule tonight")
      model.pass_night()
    }
    :try_again if day > 0 => {
      try_again_from(tab, day - 1)
      model.go_back(day - 1)
    }
    :start_again if day > 0 => {
      start_again(tab)
      model.go_back(0)
    }
    :tile => {
      tab.click(if tab.texts(css(".draft .slot-hour")) == ["at dusk"] { "Dawn" } else { "Dusk" })
      model.change_desk()
    }
    :repeal if tab.is_visible("Amend Rule 1") => {
      tab.click(if model.repeals.is_empty() { "Repeal Rule 1" } else { "Keep Rule 1" })
      model.repeals = if model.repeals.is_empty() { [1] } else { [] }
      model.change_desk()
    }
    :dismiss if model.is_warned => {
      tab.click("Dismiss")
      model.is_warned = false
    }
    :fill_or_empty_storage => {
      model.is_full = not model.is_full
      tab.set_storage_full(model.is_full)
    }
    else => {}
  }
}

fn check_warnings(moves: [Move]) {
  tab = open_day_3_with_storage_full()
  tab.click(rules_in_force())
  var model = Model { played: careful_term()[..3], saved: careful_term()[..3] }
  for move in moves {
    always(() => unsaved_warnings(tab) <= 1, () => make_move(tab, move, edit model))
    expect unsaved_warnings(tab) == if model.is_warned { 1 } else { 0 }
    expect stored_year(tab) == saved_text(model.saved)
  }
}

test "whichever change raised the warning, only a change to the year brings it back" {
  set_time_limit(2m)
  changes: List<Move> = [:night, :try_again, :start_again, :tile, :repeal]
  check_warnings([changes[each(0..5)], :dismiss, changes[each(0..5)]])
}

test "whatever is played, saved or dismissed, the warning shows just when it should" (
  moves: [Move; 8],
) {
  set_time_limit(5m)
  check_warnings(moves)
}

test "going back to the day that's saved leaves only the desk to be saved" {
  check_warnings([:tile, :night, :try_again, :fill_or_empty_storage, :repeal])
}
