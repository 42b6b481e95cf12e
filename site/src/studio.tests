import codec
import json
import test_tabs { BrowserTab, becomes_true, css, open_tab, wait }
import ./book_helpers { choose, keep_at, on_sample, remove_sample, widths }
import ./craft/skein_helpers { skein_of }
import ./page_helpers {
  choose_fine_tools, have_teacher_make, indigo_skein, longest_lesson, make_indigo_skein, open_page,
  stroke,
}
import ./saving_helpers { saved_skein }
import ./screen_helpers { draw, on_spot }

with test_tabs

fn is_first_visit(tab: BrowserTab) -> Bool {
  tab.is_checked("Let her carry on") and tab.is_disabled("Undo") and tab.is_disabled("Cut the ties")
}

fn expect_indigo_skein(tab: BrowserTab) {
  wait(300ms)
  draw(tab)
  expect saved_skein(tab) == indigo_skein()
  expect on_spot(tab, 20, 16).has(:brown) and not on_spot(tab, 20, 16).has(:blue)
  expect on_spot(tab, 45, 16)[1] == :blue and on_spot(tab, 20, 8)[1] == :blue
  expect tab.is_disabled("Undo") and not tab.is_checked("Let her carry on")
  expect tab.is_visible("Lined up: 71% of the thread repeats after 360 ends, which is 2 rows.")
}

test "a student's skein outlasts a reload, and the teacher's doesn't take its place" {
  set_time_limit(8m)
  tab = open_page()
  make_indigo_skein(tab)
  wait(500ms)
  tab.reload()
  wait(1m)
  expect_indigo_skein(tab)

  // None of these touches changes the flames.
  have_teacher_make(tab, "Flames")
  expect not tab.has_text(css(".report"), "71%")
  tab.click("Untie")
  stroke(tab, 3, 9, 4)
  tab.click("Weave it")
  tab.reload()
  expect_indigo_skein(tab)

  tab.click("New skein")
  tab.reload()
  expect is_first_visit(tab)
}

fn open_with_indigo_skein() -> BrowserTab {
  tab = open_page()
  make_indigo_skein(tab)
  wait(3s)
  tab
}

test "weaving the skein that the teacher is tying saves nothing, and nor does undoing that" {
  set_time_limit(8m)
  tab = open_with_indigo_skein()
  tab.click("Let her carry on")
  wait(5s)
  expect tab.is_enabled("Cut the ties")
  tab.click("Weave it")
  expect tab.is_disabled("Cut the ties") and saved_skein(tab) == indigo_skein()
  tab.click("Undo")
  expect tab.is_enabled("Cut the ties")
  tab.reload()
  expect_indigo_skein(tab)
}

fn catch_her_cutting_the_fish(tab: BrowserTab) {
  tab.click("Fish")
  expect becomes_true(longest_lesson, () => tab.is_visible("Fish: cutting the ties."))
  expect tab.is_enabled("Cut the ties")
}

test "the teacher's fish stay hers if they're woven, and are the student's once she cuts their ties" {
  set_time_limit(8m)
  tab = open_with_indigo_skein()
  catch_her_cutting_the_fish(tab)
  tab.click("Weave it")
  tab.reload()
  expect_indigo_skein(tab)

  catch_her_cutting_the_fish(tab)
  tab.click("Cut the ties")
  tab.reload()
  expect saved_skein(tab) == skein_of(:fish)
}

test "an Undo from the teacher's fish to her flames saves nothing, until a stroke is made on them" {
  set_time_limit(8m)
  tab = open_with_indigo_skein()
  for pattern in ["Flames", "Fish"] { have_teacher_make(tab, pattern) }
  tab.click("Undo")
  expect saved_skein(tab) == indigo_skein()
  stroke(tab, 3, 3, 4)
  tab.reload()
  var stroked = skein_of(:flames)
  stroked.set_tie(4 * 61 + 3, true)
  expect saved_skein(tab) == stroked
}

test "weaving the student's own skein saves it with no ties" {
  set_time_limit(8m)
  tab = open_with_indigo_skein()
  tab.click("Weave it")
  tab.reload()
  var untied = indigo_skein()
  untied.cut_ties()
  expect saved_skein(tab) == untied
}

test "a jar or a stroke saves nothing while the teacher's skein is in the vat" {
  set_time_limit(8m)
  tab = open_page()
  tab.click("Wells")
  wait(2s)
  expect tab.is_disabled("Weave it")
  tab.press("2")
  tab.press("w")
  stroke(tab, 3, 9, 4)
  wait(3s)
  expect saved_skein(tab) is none
  tab.click("Cut the ties")
  expect saved_skein(tab) is some(work) and not work.ties.has(true) and work != Skein()
}

test "a stroke, weaving, Undo and a sample on the frame are each saved" {
  set_time_limit(8m)
  tab = open_tab("/")
  stars = skein_of(:stars)
  tab.click("Keep this cloth")
  expect saved_skein(tab) is none
  choose(tab, 177, "Put on the frame")
  expect saved_skein(tab) == stars
  stroke(tab, 3, 9, 4)
  tied = saved_skein(tab) else panic("the stroke was saved")
  expect tied.shades == stars.shades and tied.ties[4 * 61 + 9]
  tab.click("Weave it")
  expect saved_skein(tab) == stars
  tab.click("Undo")
  expect saved_skein(tab) == tied
}

test "a white skein comes back if it has a tie, and another tab's frame is left alone" {
  set_time_limit(8m)
  (tab, other) = (open_tab("/"), open_tab("/"))
  tab.click("New skein")
  tab.press_in(css("#skein > div"), "space")
  expect is_first_visit(other)
  other.reload()
  expect other.is_visible("Now choose a jar. What's tied will stay white.")
}

test "if the saved skein can't be read, the page opens as on a first visit" {
  set_time_limit(8m)
  tab = open_tab("/")
  for text in ["", "not a skein", `{"shades":"AQID","ties":[true,true,true]}`] {
    tab.store(:local, "skein", text)
    tab.reload()
    expect is_first_visit(tab)
  }

  // Nor does a skein that an earlier version saved stand in for it.
  tab.store(:local, "skein", json.encode(indigo_skein()))
  tab.store(:unsent, "skein", "not a skein")
  tab.reload()
  expect is_first_visit(tab)
}

test "a skein that an earlier version saved opens, until New skein takes its place" {
  set_time_limit(8m)
  tab = open_tab("/")
  shades = codec.base64(indigo_skein().shades)
  ties = indigo_skein().ties.map(is_tied => "{is_tied}").join(",")
  tab.store(:local, "skein", "\{\"shades\":\"{shades}\",\"ties\":[{ties}]}")
  tab.reload()
  expect tab.is_disabled("Undo") and not tab.is_checked("Let her carry on")
  tab.click("Cut the ties")
  tab.click("Undo")
  expect saved_skein(tab) == indigo_skein()
  tab.click("New skein")
  tab.reload()
  expect is_first_visit(tab)
}

test "tabs that save in turn leave each other's frames alone, and the last to change is saved" {
  set_time_limit(8m)
  (first, second, idle) = (open_tab("/"), open_tab("/"), open_tab("/"))
  first.click("New skein")
  first.press_in(css("#skein > div"), "space")
  second.click("Dip in madder")
  expect first.is_visible("Now choose a jar. What's tied will stay white.")
  first.click("Dip in indigo")
  expect second.is_enabled("Undo") and second.is_disabled("Cut the ties") and is_first_visit(idle)
  expect saved_skein(idle) is some(work) and work.ties.has(true)
}

test "the bench still works if the browser won't save, and the page says so" {
  set_time_limit(8m)
  tab = open_tab("/")
  tab.set_storage_full(true)
  tab.click("Dip in madder")
  expect tab.is_enabled("Undo") and saved_skein(tab) is none
  expect tab.screen().contains("saved")
}

test "Undo takes back just 50 strokes, and the five before them are saved" {
  set_time_limit(8m)
  tab = open_tab("/")
  tab.click("New skein")
  choose_fine_tools(tab)
  for column in 0..55 { stroke(tab, column, column, 16) }
  for _ in 0..50 {
    expect tab.is_enabled("Undo")
    tab.click("Undo")
  }

  expect tab.is_disabled("Undo")
  tab.reload()
  var five_ties = Skein()
  for column in 0..5 { five_ties.set_tie(16 * 61 + column, true) }
  expect saved_skein(tab) == five_ties and tab.is_enabled("Cut the ties")
}

test "undoing the student's own change to the teacher's flames saves the flames" {
  set_time_limit(8m)
  tab = open_with_indigo_skein()
  have_teacher_make(tab, "Flames")
  stroke(tab, 3, 3, 4)
  tab.click("Undo")
  tab.reload()
  expect saved_skein(tab) == skein_of(:flames) and tab.is_disabled("Cut the ties")
  expect tab.is_disabled("Undo") and not tab.is_checked("Let her carry on")
  tab.click("Weave it")
  expect tab.is_visible("Lined up: 68% of the thread repeats after 360 ends, which is 2 rows.")
}

test "removing a sample leaves the others, their names and the saved skein" {
  set_time_limit(8m)
  tab = open_page()
  for width in [100, 132, 178] { keep_at(tab, width) }
  tab.click("Sample book")
  for (width, name) in [(100, "One"), (132, "Two"), (178, "Three")] {
    tab.type(on_sample(width, "Name"), name)
  }

  tab.click("Close")
  wait(6s)
  make_indigo_skein(tab)
  tab.click("Sample book")
  remove_sample(tab, 132)
  tab.reload()
  expect_indigo_skein(tab)
  tab.click("Sample book")
  expect widths(tab).map(width => (width, tab.value(on_sample(width, "Name"))))
    == [(178, "Three"), (100, "One")]
}
