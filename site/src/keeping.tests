// Helpers for tests that use the sample book.
import test_tabs { BrowserTab, css }

pub fn keep_at(tab: BrowserTab, width: Int) {
  tab.type("Width", "{width}")
  tab.click("Keep this cloth")
}

pub fn last_notice(tab: BrowserTab) -> Text {
  tab.texts(css(".toast")).first() else panic("the page has said nothing")
}

// The widths of the samples in the open book.
pub fn widths(tab: BrowserTab) -> List<Int> {
  tab.texts(css("article > p")).map(line => {
    line.strip_suffix(" ends wide")?.to_int() else panic("{line} isn't a width")
  })
}

pub fn widths_in_book(tab: BrowserTab) -> List<Int> {
  tab.click("Sample book")
  found = widths(tab)
  tab.click("Close")
  found
}
