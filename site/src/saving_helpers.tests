// Helpers for tests of the student's saved skein.
import json
import test_tabs { BrowserTab, wait }
import ./craft/skein { Skein }
import ./page_helpers { indigo_skein }
import ./screen_helpers { draw, on_spot }

pub fn saved_skein(tab: BrowserTab) -> Skein? {
  json.try_decode<Skein>(try tab.stored(:unsent, "skein"))
}

// Empties the place where the skein is saved, so that any save during `steps` shows.
pub fn is_saved_by(tab: BrowserTab, steps: fn()) -> Bool {
  tab.store(:unsent, "skein", none)
  steps()
  saved_skein(tab) is not none
}

// The page has just opened with the indigo skein, and the teacher is standing back.
pub fn expect_indigo_skein(tab: BrowserTab) {
  wait(300ms)
  draw(tab)
  expect saved_skein(tab) == indigo_skein()
  expect on_spot(tab, 20, 16).has(:brown) and not on_spot(tab, 20, 16).has(:blue)
  expect on_spot(tab, 45, 16)[1] == :blue and on_spot(tab, 20, 8)[1] == :blue
  expect tab.is_disabled("Undo") and not tab.is_checked("Let her carry on")
  expect tab.is_visible("Lined up: 71% of the thread repeats after 360 ends, which is 2 rows.")
}
