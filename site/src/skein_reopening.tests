// What's on the frame when the page opens, after a reload, in another tab or after a crash.
import codec
import json
import test_tabs { BrowserTab, TabStorageArea, css, open_tab, wait }
import ./craft/skein { Skein }
import ./page_helpers { have_teacher_make, indigo_skein, make_indigo_skein, open_page, stroke }
import ./saving_helpers { expect_indigo_skein, saved_skein }

with test_tabs

fn is_first_visit(tab: BrowserTab) -> Bool {
  tab.is_checked("Let her carry on") and tab.is_disabled("Undo") and tab.is_disabled("Cut the ties")
}

test "a student's skein outlasts a reload, and the teacher's doesn't take its place" {
  set_time_limit(8m)
  tab = open_page()
  make_indigo_skein(tab)
  wait(500ms)
  tab.reload()
  wait(1m)
  expect_indigo_skein(tab)

  // None of these touches changes the flames.
  have_teacher_make(tab, "Flames")
  expect not tab.has_text(css(".report"), "71%")
  tab.click("Untie")
  stroke(tab, 3, 9, 4)
  tab.click("Weave it")
  tab.reload()
  expect_indigo_skein(tab)

  tab.click("New skein")
  tab.reload()
  expect is_first_visit(tab)
}

test "a white skein comes back if it has a tie, and another tab's frame is left alone" {
  set_time_limit(8m)
  (tab, other) = (open_tab("/"), open_tab("/"))
  tab.click("New skein")
  tab.press_in(css("#skein > div"), "space")
  expect is_first_visit(other)
  other.reload()
  expect other.is_visible("Now choose a jar. What's tied will stay white.")
}

test "if the saved skein can't be read, the page opens as on a first visit" {
  set_time_limit(8m)
  tab = open_tab("/")
  for text in ["", "not a skein", `{"shades":"AQID","ties":[true,true,true]}`] {
    tab.store(:local, "skein", text)
    tab.reload()
    expect is_first_visit(tab)
  }

  // Nor does a skein that an earlier version saved stand in for it.
  tab.store(:local, "skein", json.encode(indigo_skein()))
  tab.store(:unsent, "skein", "not a skein")
  tab.reload()
  expect is_first_visit(tab)
}

test "a skein that an earlier version saved opens, until New skein takes its place" {
  set_time_limit(8m)
  tab = open_tab("/")
  shades = codec.base64(indigo_skein().shades)
  ties = indigo_skein().ties.map(is_tied => "{is_tied}").join(",")
  tab.store(:local, "skein", "\{\"shades\":\"{shades}\",\"ties\":[{ties}]}")
  tab.reload()
  expect tab.is_disabled("Undo") and not tab.is_checked("Let her carry on")
  tab.click("Cut the ties")
  tab.click("Undo")
  expect saved_skein(tab) == indigo_skein()
  tab.click("New skein")
  tab.reload()
  expect is_first_visit(tab)
}

test "tabs that save in turn leave each other's frames alone, and the last to change is saved" {
  set_time_limit(8m)
  (first, second, idle) = (open_tab("/"), open_tab("/"), open_tab("/"))
  first.click("New skein")
  first.press_in(css("#skein > div"), "space")
  second.click("Dip in madder")
  expect first.is_visible("Now choose a jar. What's tied will stay white.")
  first.click("Dip in indigo")
  expect second.is_enabled("Undo") and second.is_disabled("Cut the ties") and is_first_visit(idle)
  expect saved_skein(idle) is some(work) and work.ties.has(true)
}

// ## After a crash
// These play out a crash as Stet's storage has one. The browser goes back to what it had written to
// disk, and `:unsent` is put right a moment after the page opens. test/crash.mjs has a real one.

type Change = nothing | tie | dip | new_skein

fn make(tab: BrowserTab, change: Change) {
  match change {
    :nothing => {}
    :tie => tab.press_in(css("#skein > div"), "space")
    :dip => tab.click("Dip in madder")
    :new_skein => tab.click("New skein")
  }
}

fn copy_area(area: TabStorageArea, from: BrowserTab, to: BrowserTab) {
  for key in from.stored_keys(area) { to.store(area, key, from.stored(area, key)) }
}

// What the page shows, and the whole of its skein, which a dip gets it to save.
fn opening(tab: BrowserTab) -> (Text, Skein?) {
  shown = tab.screen()
  tab.click("Dip in walnut")
  (shown, saved_skein(tab))
}

test "after a crash the page opens as after a reload, whatever had reached the disk" {
  set_time_limit(8m)
  (tab, crashed) = (open_tab("/"), open_tab("/", browser: "crashed"))
  if each(false, true) { tab.store(:local, "skein", json.encode(indigo_skein())) }
  tab.reload()
  make(tab, each(Change.nothing, Change.tie, Change.new_skein))
  for area in [TabStorageArea.local, :unsent] { copy_area(area, tab, crashed) }
  make(tab, each(Change.dip, Change.new_skein))

  crashed.reload()
  wait(200ms)
  copy_area(:unsent, tab, crashed)
  tab.reload()
  expect opening(crashed) == opening(tab)
}

// With storage full, "New skein" leaves no trace in the browser, and still has to count.
test "a skein that's put back after a crash goes on the frame, unless New skein came first" {
  set_time_limit(8m)
  tab = open_tab("/")
  is_replaced = each(false, true)
  tab.set_storage_full(each(false, true))
  if is_replaced { tab.click("New skein") }
  tab.set_storage_full(false)
  tab.store(:unsent, "skein", json.encode(indigo_skein()))
  expect not tab.is_checked("Let her carry on")

  var wanted = if is_replaced { Skein() } else { indigo_skein() }
  wanted.dip(:walnut)
  expect opening(tab).1 == wanted
}
