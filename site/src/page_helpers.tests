// Helpers for tests that open the page and work at the bench.
import json
import test_tabs { BrowserTab, css, open_blank_tab, open_tab, wait }
import ./craft/skein { Skein }
import ./craft/skein_helpers { resisted }

// ## Opening the page

// Drawing in software is slow, so it's off except in `draw`.
pub fn open_page(width: Int = 1100, height: Int = 700) -> BrowserTab {
  tab = open_blank_tab()
  tab.add_gpu()
  tab.resize(width, height)
  tab.set_frame_rate(10)
  tab.set_gpu_drawing(false)
  tab.visit("/")
  wait(300ms)
  tab
}

// The page with a white skein on the frame, which also sends the teacher away.
pub fn open_workshop(width: Int = 1100, height: Int = 700) -> BrowserTab {
  tab = open_page(width, height)
  tab.click("New skein")
  tab
}

pub fn open_fine_workshop() -> BrowserTab {
  tab = open_workshop()
  choose_fine_tools(tab)
  tab
}

// Opens the page with this skein on the frame and its thread on the loom, which needs no GPU.
pub fn open_weaving(work: Skein) -> BrowserTab {
  tab = open_tab("/")
  tab.store(:unsent, "skein", json.encode(work))
  tab.reload()
  tab.click("Weave it")
  tab
}

// ## At the bench
// Every test counts columns and bundles from 0, as the code does. A chart numbers them from 1.

pub fn choose_tools(tab: BrowserTab, size: Str, fold: Str) {
  tab.click(size)
  tab.type("Fold", fold)
}

// With these, a stroke ties only the spots that it passes over.
pub fn choose_fine_tools(tab: BrowserTab) { choose_tools(tab, "Fine", "No fold") }

fn point_at_spot(tab: BrowserTab, spot: (Int, Int)) {
  (box, (column, bundle)) = (tab.bounding_box(css("#skein")), spot)
  y = (31.5 - F64(bundle)) / 32.0 * box.height
  tab.point_at(css("#skein"), (F64(column) + 0.5) / 61.0 * box.width, y)
}

// Drags straight from one spot to another. Each is a column and a bundle.
pub fn stroke_between(tab: BrowserTab, from: (Int, Int), to: (Int, Int)) {
  point_at_spot(tab, from)
  tab.pointer_down()
  point_at_spot(tab, to)
  tab.pointer_up()
}

// Drags along one bundle.
pub fn stroke(tab: BrowserTab, from_column: Int, to_column: Int, bundle: Int) {
  stroke_between(tab, (from_column, bundle), (to_column, bundle))
}

// With the fine tools, this ties 31 spots.
pub fn tie_band(tab: BrowserTab) { stroke(tab, 10, 40, 16) }

// It waits until the skein is out of the vat.
pub fn dip(tab: BrowserTab, jar: Str) {
  tab.click("Dip in {jar}")
  wait(3s)
}

// This leaves it in the vat.
pub fn make_indigo_skein(tab: BrowserTab) {
  tab.click("New skein")
  choose_fine_tools(tab)
  tie_band(tab)
  tab.click("Dip in indigo")
}

// What make_indigo_skein makes.
pub fn indigo_skein() -> Skein {
  resisted((column, bundle) => bundle == 16 and 10 <= column <= 40)
}

// ## The teacher

// By then, any pattern that she was asked for is dyed and on the loom.
pub const longest_lesson = 22s

// It waits until she has finished.
pub fn have_teacher_make(tab: BrowserTab, pattern: Str) {
  tab.click(pattern)
  wait(longest_lesson)
}
