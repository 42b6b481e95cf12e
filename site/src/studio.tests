import json
import test_tabs { BrowserTab, css, open_tab, wait }
import ./craft/samples { resisted }
import ./keeping { choose }
import ./looking { draw, on_spot, open_page, open_workshop, stroke }

with test_tabs

fn saved_skein(tab: BrowserTab) -> Skein? {
  json.try_decode<Skein>(try tab.stored(:local, "skein"))
}

fn is_first_visit(tab: BrowserTab) -> Bool {
  tab.is_checked("Let her carry on") and tab.is_disabled("Undo") and tab.is_disabled("Cut the ties")
}

fn expect_indigo_skein(tab: BrowserTab) {
  wait(300ms)
  draw(tab)
  expect saved_skein(tab) == resisted((column, bundle) => bundle == 16 and 10 <= column <= 40)
  expect on_spot(tab, 20, 16).has(:brown) and not on_spot(tab, 20, 16).has(:blue)
  expect on_spot(tab, 45, 16)[1] == :blue and on_spot(tab, 20, 8)[1] == :blue
  expect tab.is_disabled("Undo") and not tab.is_checked("Let her carry on")
  expect tab.is_visible("Lined up: 71% of the thread repeats after 360 ends, which is 2 rows.")
}

test "a student's skein outlasts a reload, and the teacher's doesn't take its place" {
  set_time_limit(8m)
  tab = open_workshop()
  tab.click("Fine")
  tab.type("Fold", "No fold")
  stroke(tab, 10, 40, 16)
  tab.click("Dip in indigo")
  wait(500ms)
  tab.reload()
  wait(1m)
  expect_indigo_skein(tab)

  // None of these touches changes the flames.
  tab.click("Flames")
  wait(22s)
  expect not tab.has_text(css(".report"), "71%")
  tab.click("Untie")
  stroke(tab, 3, 9, 4)
  tab.click("Weave it")
  tab.reload()
  expect_indigo_skein(tab)

  tab.click("New skein")
  tab.reload()
  expect is_first_visit(tab)
}

test "a jar or a stroke saves nothing while the teacher's skein is in the vat" {
  set_time_limit(8m)
  tab = open_page()
  tab.click("Wells")
  wait(2s)
  expect tab.is_disabled("Weave it")
  tab.press("2")
  tab.press("w")
  stroke(tab, 3, 9, 4)
  wait(3s)
  expect saved_skein(tab) is none
  tab.click("Cut the ties")
  expect saved_skein(tab) is some(work) and not work.ties.has(true) and work != Skein()
}

test "a stroke, weaving, Undo and a sample on the frame are each saved" {
  set_time_limit(8m)
  tab = open_tab("/")
  stars = Pattern.stars.picture(0).dyed()
  tab.click("Keep this cloth")
  expect saved_skein(tab) is none
  choose(tab, 177, "Put on the frame")
  expect saved_skein(tab) == stars
  stroke(tab, 3, 9, 4)
  tied = saved_skein(tab) else panic("the stroke was saved")
  expect tied.shades == stars.shades and tied.ties[4 * 61 + 9]
  tab.click("Weave it")
  expect saved_skein(tab) == stars
  tab.click("Undo")
  expect saved_skein(tab) == tied
}

test "a white skein comes back if it has a tie, and another tab's frame is left alone" {
  set_time_limit(8m)
  (tab, other) = (open_tab("/"), open_tab("/"))
  tab.click("New skein")
  tab.press_in(css("#skein > div"), "space")
  expect is_first_visit(other)
  other.reload()
  expect other.is_visible("Now choose a jar. What's tied will stay white.")
}

test "if the saved skein can't be read, the page opens as on a first visit" {
  set_time_limit(8m)
  tab = open_tab("/")
  for text in ["", "not a skein", `{"shades":"AQID","ties":[true,true,true]}`] {
    tab.store(:local, "skein", text)
    tab.reload()
    expect is_first_visit(tab)
  }
}

test "the bench still works if the browser won't save, and the page says so" {
  set_time_limit(8m)
  tab = open_tab("/")
  tab.set_storage_full(true)
  tab.click("Dip in madder")
  expect tab.is_enabled("Undo") and saved_skein(tab) is none
  expect tab.screen().contains("saved")
}
