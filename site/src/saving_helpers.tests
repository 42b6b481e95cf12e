// Helpers for tests of the student's saved skein.
import json
import test_tabs { BrowserTab }
import ./craft/skein { Skein }

pub fn saved_skein(tab: BrowserTab) -> Skein? {
  json.try_decode<Skein>(try tab.stored(:unsent, "skein"))
}

// Empties the place where the skein is saved, so that any save during `steps` shows.
pub fn is_saved_by(tab: BrowserTab, steps: fn()) -> Bool {
  tab.store(:unsent, "skein", none)
  steps()
  saved_skein(tab) is not none
}
