// Plays out a crash as Stet's storage has one: the browser goes back to what it had written to
// disk, and `:unsent` is put right a moment after the page opens. test/crash.mjs has a real one.
import json
import test_tabs { BrowserTab, TabStorageArea, css, open_tab, wait }
import ./craft/skein { Skein }
import ./page_helpers { indigo_skein }
import ./saving_helpers { saved_skein }

with test_tabs

type Change = nothing | tie | dip | new_skein

fn make(tab: BrowserTab, change: Change) {
  match change {
    :nothing => {}
    :tie => tab.press_in(css("#skein > div"), "space")
    :dip => tab.click("Dip in madder")
    :new_skein => tab.click("New skein")
  }
}

fn copy_area(area: TabStorageArea, from: BrowserTab, to: BrowserTab) {
  for key in from.stored_keys(area) { to.store(area, key, from.stored(area, key)) }
}

// What the page shows, and the whole of its skein, which a dip gets it to save.
fn opening(tab: BrowserTab) -> (Text, Skein?) {
  shown = tab.screen()
  tab.click("Dip in walnut")
  (shown, saved_skein(tab))
}

test "after a crash the page opens as after a reload, whatever had reached the disk" {
  set_time_limit(8m)
  (tab, crashed) = (open_tab("/"), open_tab("/", browser: "crashed"))
  if each(false, true) { tab.store(:local, "skein", json.encode(indigo_skein())) }
  tab.reload()
  make(tab, each(Change.nothing, Change.tie, Change.new_skein))
  for area in [TabStorageArea.local, :unsent] { copy_area(area, tab, crashed) }
  make(tab, each(Change.dip, Change.new_skein))

  crashed.reload()
  wait(200ms)
  copy_area(:unsent, tab, crashed)
  tab.reload()
  expect opening(crashed) == opening(tab)
}

// With storage full, "New skein" leaves no trace in the browser, and still has to count.
test "a skein that's put back after a crash goes on the frame, unless New skein came first" {
  set_time_limit(8m)
  tab = open_tab("/")
  is_replaced = each(false, true)
  tab.set_storage_full(each(false, true))
  if is_replaced { tab.click("New skein") }
  tab.set_storage_full(false)
  tab.store(:unsent, "skein", json.encode(indigo_skein()))
  expect not tab.is_checked("Let her carry on")

  var wanted = if is_replaced { Skein() } else { indigo_skein() }
  wanted.dip(:walnut)
  expect opening(tab).1 == wanted
}
