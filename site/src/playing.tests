// Steps that the page tests share.
import json
import test_tabs { BrowserTab, css, open_blank_tab, wait }
import ./term { Decision }

pub fn saved_text(decisions: [Decision]) -> Text {
  "\{\"decisions\":{json.encode(decisions.list())}}"
}

// Opens the page on the evening after these decisions.
pub fn open_after(decisions: [Decision]) -> BrowserTab {
  tab = open_blank_tab()
  tab.store(:local, "term", saved_text(decisions))
  tab.visit("/")
  tab
}

pub fn sleep_on_it(tab: BrowserTab, button: Str) {
  tab.click(button)
  wait(1300ms)
}

pub fn report_title(tab: BrowserTab) -> List<Text> {
  tab.texts(css(".report header .eyebrow, .report h2"))
}
