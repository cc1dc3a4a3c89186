// A tab that's frozen, or in the browser's back/forward cache, doesn't hear what other tabs save.
import json
import test_tabs { BrowserTab, css }
import ./games { careful_term }
import ./playing { open_after, report_title, saved_text, sleep_on_it }
import ./saves { Papers }

with test_tabs

const moved_on = "The term has moved on in another tab, so that wasn't done."

fn all_saved(tab: BrowserTab) -> (Text?, Text?) {
  (tab.stored(:local, "term"), tab.stored(:local, "desk"))
}

// Another tab plays up to the evening of these papers, and leaves them on the desk.
fn play_unheard(tab: BrowserTab, papers: Papers) {
  tab.store(:local, "term", saved_text(papers.after), is_heard: false)
  tab.store(:local, "desk", json.encode(papers), is_heard: false)
}

test "a tile in a tab that's behind only catches it up, and works the second time" {
  tab = open_after(careful_term()[..1])
  play_unheard(tab, Papers { after: careful_term()[..2], repeals: [1] })
  theirs = all_saved(tab)
  tab.click("Tower")
  expect all_saved(tab) == theirs
  expect report_title(tab)[0] == "Incident report · day 2"
  expect tab.is_visible("To be repealed tonight: Rule 1") and tab.is_visible(moved_on)
  expect tab.texts(css(".draft .slot-place")) == ["in the kitchen"]
  tab.click("Tower")
  expect tab.texts(css(".draft .slot-place")) == ["in the tower"]
  expect tab.is_visible("To be repealed tonight: Rule 1")
}

test "a tab that's behind says that its rule wasn't pinned up" {
  tab = open_after(careful_term()[..1])
  play_unheard(tab, Papers { after: careful_term()[..2], repeals: [1] })
  theirs = all_saved(tab)
  sleep_on_it(tab, "Pin up Rule 2")
  expect all_saved(tab) == theirs
  expect report_title(tab)[0] == "Incident report · day 2"
  expect tab.is_visible(moved_on) and tab.is_visible("To be repealed tonight: Rule 1")
  tab.click("Rules in force (2)")
  expect tab.texts(css(".clause"))[1]
    == "Rule 2. Nobody may summon the pumpkin outside the kitchen at any hour."
}
