// Helpers for tests of the student's saved skein.
import json
import test_tabs { BrowserTab, open_tab }
import ./craft/skein_helpers { resisted }
import ./craft/skein { Skein }
import ./screen_helpers { stroke }

pub fn saved_skein(tab: BrowserTab) -> Skein? {
  json.try_decode<Skein>(try tab.stored(:unsent, "skein"))
}

// Empties the place where the skein is saved, so that any save during `steps` shows.
pub fn is_saved_by(tab: BrowserTab, steps: fn()) -> Bool {
  tab.store(:unsent, "skein", none)
  steps()
  saved_skein(tab) is not none
}

// Opens the page with this skein on the frame and its thread on the loom, which needs no GPU.
pub fn open_weaving(work: Skein) -> BrowserTab {
  tab = open_tab("/")
  tab.store(:unsent, "skein", json.encode(work))
  tab.reload()
  tab.click("Weave it")
  tab
}

// It has 31 ties.
pub fn indigo_skein() -> Skein {
  resisted((column, bundle) => bundle == 16 and 10 <= column <= 40)
}

// This leaves it in the vat.
pub fn make_indigo_skein(tab: BrowserTab) {
  tab.click("New skein")
  tab.click("Fine")
  tab.type("Fold", "No fold")
  stroke(tab, 10, 40, 16)
  tab.click("Dip in indigo")
}
