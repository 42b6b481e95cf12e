// Helpers for tests that use the sample book.
import test_tabs { BrowserTab, css, in_row }

pub fn keep_at(tab: BrowserTab, width: Int) {
  tab.type("Width", "{width}")
  tab.click("Keep this cloth")
}

pub fn last_notice(tab: BrowserTab) -> Text {
  tab.texts(css(".toast")).first() else panic("the page has said nothing")
}

// The widths of the samples in the open book.
pub fn widths(tab: BrowserTab) -> List<Int> {
  tab.texts(css("article > p")).map(line => {
    line.strip_suffix(" ends wide")?.to_int() else panic("{line} isn't a width")
  })
}

pub fn widths_in_book(tab: BrowserTab) -> List<Int> {
  tab.click("Sample book")
  found = widths(tab)
  tab.click("Close")
  found
}

// A control on the sample of this width.
pub fn on_sample(width: Int, control: Str) -> Text { in_row("{width} ends wide", control) }

pub fn remove_sample(tab: BrowserTab, width: Int) {
  tab.click(on_sample(width, "Remove"))
  tab.click("Remove it")
}

// Opens the book, and presses one of a sample's buttons.
pub fn choose(tab: BrowserTab, width: Int, control: Str) {
  tab.click("Sample book")
  tab.click(on_sample(width, control))
}
