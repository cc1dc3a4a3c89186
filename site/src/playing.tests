// Steps that the page tests share.
import json
import test_tabs { BrowserTab, css, open_blank_tab, wait }
import ./rules { Rule, Scope }
import ./year { Decision }

pub fn saved_text(decisions: [Decision]) -> Text {
  "\{\"decisions\":{json.encode(decisions.list())}}"
}

// These two save some text as another tab would. A frozen tab doesn't hear of it.
pub fn store_year(tab: BrowserTab, text: Str?, is_heard: Bool = true) {
  tab.store(:local, "term", text, is_heard: is_heard)
}

pub fn store_desk(tab: BrowserTab, text: Str?, is_heard: Bool = true) {
  tab.store(:local, "desk", text, is_heard: is_heard)
}

// Opens the page in a browser that has this text as its saved year.
pub fn open_with(text: Str) -> BrowserTab {
  tab = open_blank_tab()
  store_year(tab, text)
  tab.visit("/")
  tab
}

// Opens the page on the evening after these decisions.
pub fn open_after(decisions: [Decision]) -> BrowserTab { open_with(saved_text(decisions)) }

pub fn sleep_on_it(tab: BrowserTab, button: Str) {
  tab.click(button)
  wait(1300ms)
}

// A day's square in its own term's calendar, of which only autumn's begins with day 0. Spring 1 is
// day 13, and summer 1 is day 25. `more` is the rest of a longer selector.
pub fn square(day: Int, more: Str = "") -> Text {
  css(".calendar > :nth-child({if day <= 12 { day + 1 } else { (day - 1) % 12 + 1 }}){more}")
}

// Opens a day's report from the calendar, first turning to its term if another is shown.
pub fn pick_day(tab: BrowserTab, day: Int) {
  term = if day <= 12 { "Autumn" } else if day <= 24 { "Spring" } else { "Summer" }
  if tab.attribute(term, "aria-selected") != "true" { tab.click(term) }
  tab.click(square(day))
}

pub fn try_again_from(tab: BrowserTab, day: Int) {
  pick_day(tab, day)
  for button in ["Try again from here", "Try again"] { tab.click(button) }
}

pub fn start_again(tab: BrowserTab) {
  for button in ["Start again", "Feed the newt"] { tab.click(button) }
}

// Makes a decision as a player would, so the test fails if the desk doesn't allow it.
pub fn play_evening(tab: BrowserTab, decision: Decision) {
  prepare(tab, decision)
  sleep_on_it(tab, last_button(decision))
}

// Goes on to the next term, if this one is over.
pub fn go_to_desk(tab: BrowserTab) {
  for button in ["Go on to spring", "Go on to summer"] {
    if tab.is_visible(button) { tab.click(button) }
  }
}

pub fn prepare(tab: BrowserTab, decision: Decision) {
  go_to_desk(tab)
  for number in decision.repeals {
    tab.click(rules_in_force())
    tab.click("Repeal Rule {number}")
  }

  if decision.rule is some(rule) { draft(tab, rule) }
}

pub fn rules_in_force() -> Text { css("[aria-label=Notices] [role=tab]:last-of-type") }

pub fn last_button(decision: Decision) -> Text {
  if decision.rule is none { "No new rule tonight" } else { css(".pin") }
}

fn draft(tab: BrowserTab, rule: Rule) {
  pick(tab, "person", rule.person, person => person.label)
  pick(tab, "spell", rule.spell, spell => spell.label)
  pick(tab, "object", rule.thing, thing => thing.label)
  pick(tab, "place", rule.place, place => place.label)
  pick(tab, "hour", rule.hour, hour => hour.label)
}

fn pick<T>(tab: BrowserTab, row: Str, scope: Scope<T>, label: fn(T) -> Text) {
  tab.click("Any {row}")
  if scope is :only(word) | :all_but(word) { tab.click(label(word)) }
  if scope is :all_but(_) { tab.click("All but this {row}") }
}
