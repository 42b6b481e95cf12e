// The warning that the frame's skein isn't saved: when it shows, and where.
import random
import test_tabs { BrowserTab, css, open_tab, wait }
import ./book_helpers { widths_in_book }
import ./craft/skein
import ./craft/skein_helpers { skein_of }
import ./page_helpers { choose_fine_tools, have_teacher_make, open_page, stroke }
import ./saving_helpers { saved_skein }
import ./workshop/bench { Bench }

with test_tabs

fn warning() -> Text { css("[role=alert]", showing: "saved") }

fn dismiss_notices(tab: BrowserTab) {
  while tab.is_visible("Dismiss") { tab.click("Dismiss") }
}

test "the bench still works if the browser won't save, and the page says so" {
  set_time_limit(8m)
  tab = open_tab("/")
  tab.set_storage_full(true)
  tab.click("Dip in madder")
  expect tab.is_enabled("Undo") and tab.is_disabled("Weave it") and saved_skein(tab) is none
  expect tab.texts(warning())
    == ["Your skein isn't saved. The browser's storage is full or switched off."]
}

test "the page says that the skein isn't saved, until a change to it is" {
  set_time_limit(8m)
  tab = open_tab("/")
  choose_fine_tools(tab)
  tab.set_storage_full(true)
  stroke(tab, 3, 4, 4)
  expect tab.is_visible(warning())
  dismiss_notices(tab)
  wait(1m)
  stroke(tab, 3, 5, 10)
  expect tab.is_visible(warning()) and saved_skein(tab) is none

  tab.set_storage_full(false)
  stroke(tab, 3, 6, 16)
  expect not tab.is_visible(warning())
  tab.reload()
  expect saved_skein(tab)?.ties.count(is_tied => is_tied) == 2 + 3 + 4
}

test "the warning outlasts freed storage, the teacher's work and a kept cloth, but not a reload" {
  set_time_limit(8m)
  tab = open_page()
  tab.set_storage_full(true)
  stroke(tab, 3, 9, 4)
  tab.set_storage_full(false)
  wait(1m)
  expect tab.is_visible(warning())
  have_teacher_make(tab, "Fish")
  for control in ["Weave it", "Keep this cloth"] { tab.click(control) }
  expect tab.is_visible(warning())

  tab.reload()
  expect not tab.is_visible(warning()) and saved_skein(tab) is none
  expect tab.is_checked("Let her carry on") and widths_in_book(tab) == [177]
}

type Move = tie | dip | new_skein | undo | fill | free | pause | other_tab

// With no GPU the clock stands still at the bench, so a skein that's dipped stays in the vat.
test "the warning shows just while the latest change is unsaved, whatever happens meanwhile" {
  set_time_limit(8m)
  (tab, other) = (open_tab("/"), open_tab("/"))
  choose_fine_tools(tab)
  tab.click("New skein")
  tab.set_storage_full(true)
  var frame = Bench(skein_of(:stars)), is_refused = false
  frame.start_afresh()
  var rng = random.new(1)
  for _ in 0..1500 {
    move = Move.all[rng.below(Move.all.size)]
    before = copy frame.work
    match move {
      :tie => {
        tab.press_in(css("#skein > div"), "space")
        frame.begin_undo_group()
        frame.set_ties([skein.spot_at(30, 16)], true)
      }
      :dip => {
        tab.press("2")
        frame.dip(:madder)
      }
      :new_skein => {
        tab.click("New skein")
        frame.start_afresh()
      }
      :undo => {
        tab.press("ctrl+z")
        frame.undo()
      }
      :fill | :free => tab.set_storage_full(move == :fill)
      :pause => wait(1m)
      :other_tab => {
        other.click("New skein")
        other.press("3")
      }
    }

    if frame.work != before or move == :new_skein { is_refused = saved_skein(tab) != frame.work }
    dismiss_notices(tab)
    expect tab.is_visible(warning()) == is_refused
  }
}

test "in a window of any shape, the warning covers no control and moves nothing" {
  set_time_limit(8m)
  (tab, saving) = (open_tab("/"), open_tab("/", browser: "saving"))
  tab.set_storage_full(true)
  for either in [tab, saving] { either.click("Dip in madder") }
  controls = css("main :is(button, input, select, label, #skein):not([role=alert] *)")
  for width in [320, 390, 600, 899, 900, 1100, 1920] {
    for height in [340, 600, 700, 1080] {
      for either in [tab, saving] { either.resize(width, height) }
      (box, boxes) = (tab.bounding_box(warning()), tab.bounding_boxes(controls))
      expect boxes.has(tab.bounding_box("Keep this cloth"))
      expect not boxes.any(control => control.overlaps(box))
      expect box.x >= 0.0 and box.x + box.width <= F64(width)
      expect boxes == saving.bounding_boxes(controls)
    }
  }
}

test "on a phone, the warning is in view whether the skein is at the foot of the screen or its top" {
  set_time_limit(8m)
  tab = open_tab("/")
  tab.resize(390, 800)
  tab.set_storage_full(true)
  stroke(tab, 3, 4, 4)
  for down in [0.0, 2000.0] {
    tab.scroll_by(css("#skein"), 0.0, down)
    box = tab.bounding_box(warning())
    expect box.y >= 0.0 and box.y + box.height <= 800.0
  }
}
