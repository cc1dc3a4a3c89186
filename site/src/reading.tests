// What the page tests read from the page, and from the browser's storage.
import test_tabs { BrowserTab, css }

pub fn report_title(tab: BrowserTab) -> List<Text> {
  tab.texts(css(".report header .eyebrow, .report h2"))
}

// The desk's heading, its draft and any repeals.
pub fn desk_lines(tab: BrowserTab) -> List<Text> { tab.texts(css(".desk h2, .draft, .repeals")) }

// The picture as it's described to someone who can't see it.
pub fn picture(tab: BrowserTab) -> Text {
  tab.attribute(css(".picture > svg"), "aria-label") else panic("the picture has no description")
}

// Each term in the handbook has a verdict, its stars, its lessons held and the size of its newt.
pub fn inspections(tab: BrowserTab) -> List<List<Text>> {
  tab.texts(css(".inspection h3, .inspection dd")).chunks(4).map(term => term.list())
}

pub fn unsaved_warnings(tab: BrowserTab) -> Int {
  tab.screen().split_text("Your changes couldn't be saved on this device.").list().size - 1
}

pub fn something_has_focus(tab: BrowserTab) -> Bool {
  tab.count(css(".game :focus:not(:disabled)")) == 1
}

pub fn stored_year(tab: BrowserTab) -> Text? { tab.stored(:local, "term") }

pub fn stored_desk(tab: BrowserTab) -> Text? { tab.stored(:local, "desk") }

pub fn all_saved(tab: BrowserTab) -> (Text?, Text?) { (stored_year(tab), stored_desk(tab)) }
