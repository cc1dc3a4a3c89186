// Nothing that the head teacher has done is lost by leaving the page.
import test_tabs { BrowserTab, css, open_tab, wait }
import ./games { careful_term, eventful_term, good_year }
import ./inspector { check_report }
import ./playing {
  last_button, open_after, open_with, play_evening, prepare, rules_in_force, saved_text,
  sleep_on_it, store_desk,
}
import ./reading { inspections, report_title, stored_desk, stored_year }
import ./year { Decision }

with test_tabs

test "the year is still there after a reload" {
  tab = open_tab("/")
  sleep_on_it(tab, "No new rule tonight")
  tab.reload()
  expect report_title(tab)
    == ["Incident report · day 1", "The newt is now the size of a grand piano"]
}

test "a rule that's been pinned up is kept, even if the tab is closed before morning" {
  tab = open_tab("/")
  tab.click("Pin up Rule 1")
  wait(500ms)
  tab.close()
  expect open_tab("/").is_visible("Rules in force (1)")
}

test "any evening's decision is kept, however soon the tab is closed" {
  set_time_limit(5m)
  (year, evening) = if each(false, true) {
    (good_year(), each(12, 24, 35))
  } else {
    (eventful_term(), each(0..12))
  }

  decisions = year[..evening + 1]
  tab = open_after(decisions[..evening])
  prepare(tab, decisions[evening])
  tab.click(last_button(decisions[evening]))
  wait(each(0ms, 1s, 2s))
  tab.close()

  reopened = open_tab("/")
  expect stored_year(reopened) == saved_text(decisions)
  check_report(reopened, decisions)
}

test "a draft and its repeals are still on the desk after a reload" {
  tab = open_after(careful_term()[..1])
  for button in ["Rules in force (1)", "Amend Rule 1", "Tower"] { tab.click(button) }
  tab.reload()
  expect tab.texts(css(".draft")) == ["Nobody may enlarge the newt in the tower at any hour."]
  expect tab.texts(css(".repeals")) == ["To be repealed tonight: Rule 1"]
}

test "marking every rule for repeal leaves the saved year as it was" {
  tab = open_after(careful_term()[..5])
  tab.click("Rules in force (5)")
  for number in 1..=5 { tab.click("Repeal Rule {number}") }
  tab.reload()
  expect report_title(tab)[0] == "Incident report · day 5"
  expect tab.texts(css(".repeals"))
    == ["To be repealed tonight: Rule 1, Rule 2, Rule 3, Rule 4, Rule 5"]
  expect stored_year(tab) == saved_text(careful_term()[..5])
}

type Evening = Int where 0 <= it < 12

// Presses one of the controls that are offered for preparing a decision, whichever they are.
fn press(tab: BrowserTab, choice: u8) {
  controls = tab.texts(css(".desk .tile"))
    + tab.texts(css(".clause strong")).flat_map(title => {
      rule = title.strip_suffix(".") else panic("a rule's number ends with a period")
      ["Amend {rule}", css("[aria-label$=\"{rule}\"]:last-child")]
    })
    + ["person", "spell", "object", "place", "hour"].map(row => "All but this {row}")

  control = controls[Int(choice) % controls.size]
  if tab.is_enabled(control) { tab.click(control) }
}

test "whatever is on the desk is there when the page is next opened" (
  evening: Evening,
  choices: [u8; 4],
) {
  set_time_limit(10m)
  tab = open_after(eventful_term()[..evening])
  tab.click(rules_in_force())
  for choice in choices { press(tab, choice) }
  expect stored_year(tab) == saved_text(eventful_term()[..evening])
  desk = tab.texts(css(".desk"))
  tab.close()
  expect open_tab("/").texts(css(".desk")) == desk
}

// The careful autumn, as it was saved when the game had only one term.
const old_save = [
  `{"decisions":[`,
  `{"rule":{"person":"all","spell":{"only":"enlarge"},"thing":{"only":"newt"},"place":"all","hour":"all"},"repeals":[]},`,
  `{"rule":{"person":"all","spell":{"only":"summon"},"thing":{"only":"pumpkin"},"place":{"all_but":"kitchen"},"hour":"all"},"repeals":[]},`,
  `{"rule":{"person":"all","spell":{"only":"summon"},"thing":{"only":"newt"},"place":{"all_but":"tower"},"hour":"all"},"repeals":[]},`,
  `{"rule":{"person":{"all_but":"teacher"},"spell":{"only":"undo"},"thing":{"only":"teapot"},"place":"all","hour":"all"},"repeals":[]},`,
  `{"rule":{"person":"all","spell":"all","thing":{"only":"mirror"},"place":{"all_but":"library"},"hour":"all"},"repeals":[]},`,
  `{"repeals":[]},`,
  `{"rule":{"person":{"all_but":"teacher"},"spell":{"only":"shrink"},"thing":"all","place":"all","hour":"all"},"repeals":[]},`,
  `{"rule":{"person":"all","spell":"all","thing":{"only":"teapot"},"place":"all","hour":{"only":"dusk"}},"repeals":[]},`,
  `{"rule":{"person":"all","spell":"all","thing":{"only":"mortarboard"},"place":"all","hour":{"all_but":"teatime"}},"repeals":[]},`,
  `{"repeals":[]},`,
  `{"rule":{"person":"all","spell":"all","thing":{"only":"clock"},"place":"all","hour":{"all_but":"noon"}},"repeals":[]},`,
  `{"repeals":[]}`,
  `]}`,
].join("")

test "a year that was saved when there was only one term opens as autumn, and can go on" {
  tab = open_with(old_save)
  expect inspections(tab) == [["Outstanding", "9", "80 of 80", "an ice cream van"]]
  expect tab.texts(css(".history"))[4..] == [
    "Written in dread of the mirror.",
    "Written in dread of Shrink and the ruler.",
    "Written after a quiet day, on a feeling.",
    "Written in dread of the mortarboard.",
    "Written in dread of the clock and the ghost.",
  ]

  play_evening(tab, Decision {})
  expect report_title(tab)[0] == "Incident report · spring 1"

  // So the tests that start from the careful autumn start from this very text.
  expect old_save == saved_text(careful_term())
}

test "a desk is still saved as the same text, which opens" {
  rule =
    `{"person":"all","spell":{"only":"enlarge"},"thing":{"only":"newt"},"place":"all","hour":"all"}`
  draft = rule.replace(`"place":"all"`, `"place":{"only":"tower"}`)
  old_desk = `{"after":[{"rule":` + rule + `,"repeals":[]}],"draft":` + draft + `,"repeals":[1]}`
  tab = open_after(careful_term()[..1])
  store_desk(tab, old_desk)
  tab.reload()
  expect tab.texts(css(".draft, .repeals"))
    == ["Nobody may enlarge the newt in the tower at any hour.", "To be repealed tonight: Rule 1"]
  for tile in ["Library", "Tower"] { tab.click(tile) }
  expect stored_desk(tab) == old_desk
}
