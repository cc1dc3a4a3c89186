// Whatever a button opens is seen from its beginning, and has the focus.
import test_tabs { BrowserTab, css, wait }
import ./games { good_year }
import ./playing { open_after, rules_in_force, saved_text, square, store_year }
import ./reading { all_saved }

with test_tabs

data Screen { width: Int, height: Int }

const phone = Screen { width: 390, height: 664 }
const laptop = Screen { width: 1280, height: 800 }

fn open_on(screen: Screen, evening: Int) -> BrowserTab {
  tab = open_after(good_year()[..evening])
  tab.resize(screen.width, screen.height)
  tab.set_frame_rate(4)
  tab
}

// Scrolls until the button is as near to `y` as it will go, taps it, and lets the page settle.
fn tap_at(tab: BrowserTab, button: Str, y: Int) {
  tab.hover(button)
  box = tab.bounding_box(button)
  tab.scroll_by(button, 0.0, box.y + box.height / 2.0 - F64(y))
  tab.tap(button)
  wait(1s)
}

fn is_in_sight(tab: BrowserTab, screen: Screen, target: Str) -> Bool {
  boxes = tab.bounding_boxes(target)
  not boxes.is_empty() and boxes.all(it => it.y >= 0.0 and it.y + it.height <= F64(screen.height))
}

test "going on shows the vet, both moves and the draft" {
  set_time_limit(2m)
  screen = each(phone, Screen { width: 360, height: 640 }, laptop)
  (evening, term, number) = each((24, "summer", 17), (12, "spring", 10))
  tab = open_on(screen, evening)
  before = all_saved(tab)
  tap_at(tab, "Go on to {term}", screen.height / 2)
  expect tab.texts(css(".arrival strong, .desk h2"))
    == ["Over the holiday:", "From tomorrow:", "Rule {number} · your draft for {term} 1"]
  expect is_in_sight(tab, screen, css(".arrival, .draft"))
  expect tab.is_focused(css(".desk")) and all_saved(tab) == before
}

test "Amend and the way back from the handbook both show the moves and the draft" {
  set_time_limit(2m)
  tab = open_on(phone, 27)
  tab.tap(rules_in_force())
  for buttons in ["Amend Rule 1", "Handbook, Back to the desk"] {
    for button in buttons.split_text(", ") { tap_at(tab, button, phone.height / 2) }
    for lesson in ["History", "Deportment"] {
      expect tab.has_text(css(".arrival"), "{lesson} moves")
    }

    expect tab.texts(css(".draft")) == ["Nobody may enlarge the newt anywhere at any hour."]
    expect is_in_sight(tab, phone, css(".arrival, .draft"))
  }
}

test "the handbook opens at its title and autumn's verdict" {
  set_time_limit(2m)
  tab = open_on(phone, 29)
  tap_at(tab, "Handbook", phone.height / 2)
  expect is_in_sight(tab, phone, css("h2", text: "The School Handbook"))
  expect is_in_sight(tab, phone, css(".handbook > header + .inspection h3", text: "Outstanding"))
  expect tab.is_focused(css(".handbook"))
}

test "the memo opens at its heading, and Noted can be reached by scrolling or by the keyboard" {
  set_time_limit(2m)
  tab = open_on(phone, 29)
  for button in ["Handbook", "How to play"] { tap_at(tab, button, phone.height / 2) }
  expect is_in_sight(tab, phone, css("h2", text: "A memo from the school secretary"))
  expect is_in_sight(tab, phone, css("strong", text: "Each evening you may pin up one rule,"))

  by_keyboard = each(true, false)
  if by_keyboard { tab.press("tab") } else { tab.scroll_by(css("dialog"), 0.0, 1000.0) }
  expect is_in_sight(tab, phone, "Noted")
  if by_keyboard { tab.press("enter") } else { tab.tap("Noted") }
  expect tab.count(css(".memo")) == 0 and tab.is_focused("How to play")
}

test "a step's number brings the picture back into sight" {
  set_time_limit(2m)
  tab = open_on(phone, 3)
  tab.hover("Show step 3")
  tab.scroll_by("Show step 3", 0.0, tab.bounding_box("Show step 3").y - 100.0)
  expect not is_in_sight(tab, phone, css(".picture"))
  tab.tap("Show step 3")
  wait(1s)
  expect is_in_sight(tab, phone, css(".picture"))
}

// On an evening of the good year, the last of these buttons opens that part of the page.
table Way        | evening: Int | part: Str   | buttons: List<Text> {
  spring         | 12           | ".desk"     | ["Go on to spring"]
  summer         | 24           | ".desk"     | ["Go on to summer"]
  desk           | 29           | ".desk"     | ["Handbook", "Back to the desk"]
  amend          | 27           | ".desk"     | ["Rules in force (12)", "Amend Rule 18"]
  handbook       | 29           | ".handbook" | ["Handbook"]
  last_handbook  | 36           | ".handbook" | ["Handbook"]
  memo           | 0            | "dialog"    | ["How to play"]
  old_report     | 3            | ".report"   | [square(2)]
  todays_report  | 3            | ".report"   | [square(2), "Back to day 3"]
  try_question   | 3            | "dialog"    | [square(2), "Try again from here"]
  try_again      | 3            | ".report"   | [square(2), "Try again from here", "Try again"]
  start_question | 29           | "dialog"    | ["Start again"]
  start_again    | 29           | ".report"   | ["Start again", "Feed the newt"]
  night          | 3            | ".picture"  | ["No new rule tonight"]
}

// The part's first several lines are on the screen, and it hasn't scrolled past its own heading.
fn is_seen_from_beginning(tab: BrowserTab, screen: Screen, part: Str) -> Bool {
  box = tab.bounding_box(css(part))
  box.y >= 0.0
    and box.y + min(box.height, 150.0) <= F64(screen.height)
    and tab.bounding_boxes(css("{part}, {part} h2")).all(it => it.y >= box.y)
}

test "whatever a button opens is seen from its beginning and has the focus, in any window" {
  set_time_limit(5m)
  way = Way.all[each(0..Way.all.size)]
  tab = open_on(phone, way.evening)
  for (screen, y) in [
    (phone, 30),
    (phone, 630),
    (Screen { width: 320, height: 200 }, 100),
    (Screen { width: 1280, height: 300 }, 270),
    (laptop, 30),
  ] {
    store_year(tab, saved_text(good_year()[..way.evening]))
    tab.reload()
    tab.resize(screen.width, screen.height)
    for button in way.buttons { tap_at(tab, button, y) }
    expect is_seen_from_beginning(tab, screen, way.part)
    expect tab.count(css("{way.part}:focus-within")) == 1
  }
}
