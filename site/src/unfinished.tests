import test_tabs { BrowserTab, css, open_tab, wait }
import ./looking { stroke }
import ./saving { saved_skein }

with test_tabs

fn warning() -> Text { css("[role=alert]", showing: "saved") }

fn dismiss_notices(tab: BrowserTab) {
  while tab.is_visible("Dismiss") { tab.click("Dismiss") }
}

test "the page says that the skein isn't saved, until a change to it is" {
  set_time_limit(8m)
  tab = open_tab("/")
  tab.click("Fine")
  tab.type("Fold", "No fold")
  tab.set_storage_full(true)
  stroke(tab, 3, 4, 4)
  expect tab.is_visible(warning())
  dismiss_notices(tab)
  wait(1m)
  stroke(tab, 3, 5, 10)
  expect tab.is_visible(warning()) and saved_skein(tab) is none

  tab.set_storage_full(false)
  stroke(tab, 3, 6, 16)
  expect not tab.is_visible(warning())
  tab.reload()
  expect saved_skein(tab)?.ties.count(is_tied => is_tied) == 2 + 3 + 4
}

test "the warning doesn't cover Keep this cloth" {
  set_time_limit(8m)
  tab = open_tab("/")
  tab.resize(1100, 700)
  tab.set_storage_full(true)
  stroke(tab, 3, 4, 4)
  expect not tab.bounding_box(warning()).overlaps(tab.bounding_box("Keep this cloth"))
}
