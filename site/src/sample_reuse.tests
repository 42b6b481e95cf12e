// A sample goes back on the loom, or on the frame.
import test_tabs { BrowserTab, css, open_tab, wait }
import ./book_helpers { choose, keep_at }
import ./page_helpers { have_teacher_make, open_page }
import ./screen_helpers { draw, on_spot }

with test_tabs

const lined_up_at_132 = "Lined up: 75% of the thread repeats after 270 ends, which is 2 rows."

test "a sample is lined up from its first row, and the fish stay on the frame" {
  set_time_limit(8m)
  tab = open_page()
  keep_at(tab, 132)
  have_teacher_make(tab, "Fish")
  tab.type("Width", "133")
  wait(3s)
  tab.click("Pause")
  choose(tab, 132, "Weave")
  expect tab.count(css("dialog")) == 0 and tab.is_visible("Pause")
  expect tab.value("Width") == "132" and tab.is_visible(lined_up_at_132)
  wait(3s)
  draw(tab)
  expect tab.is_visible(lined_up_at_132)
  expect on_spot(tab, 8, 8)[1] == :white and on_spot(tab, 14, 14)[1] == :yellow
}

test "the teacher stands back for a sample, on the loom or on the frame" {
  set_time_limit(8m)
  tab = open_tab("/")
  tab.click("Keep this cloth")
  for control in ["Weave", "Put on the frame"] {
    expect tab.is_checked("Let her carry on")
    choose(tab, 177, control)
    expect not tab.is_checked("Let her carry on")
    tab.click("Let her carry on")
  }
}

test "a sample is of the loom's skein, and replaces one in the vat until it's undone" {
  set_time_limit(8m)
  tab = open_page()
  have_teacher_make(tab, "Wells")
  tab.click("New skein")
  tab.click("Dip in madder")
  tab.click("Keep this cloth")
  tab.type("Width", "150")
  expect tab.is_disabled("Weave it")
  choose(tab, 177, "Put on the frame")
  expect tab.is_enabled("Weave it") and tab.is_disabled("Cut the ties")
  expect tab.count(css("dialog")) == 0 and tab.value("Width") == "150"
  draw(tab)
  expect on_spot(tab, 5, 3)[1] == :white and on_spot(tab, 12, 6)[1] == :blue

  tab.click("Undo")
  draw(tab)
  expect on_spot(tab, 5, 3)[1] == :red and on_spot(tab, 12, 6)[1] == :red
}

fn is_loom_in_view(tab: BrowserTab, window_height: Int) -> Bool {
  loom = tab.bounding_box(css("#loom"))
  loom.y > -1.0 and loom.y + loom.height < F64(window_height) + 1.0
}

test "on a phone, weaving the skein or a sample brings the loom into view" {
  set_time_limit(8m)
  tab = open_tab("/")
  tab.click("Keep this cloth")
  wait(6s)
  for (width, height) in [(390, 800), (844, 340)] {
    tab.resize(width, height)
    tab.scroll_by("Weave it", 0.0, 250.0)
    expect not is_loom_in_view(tab, height)
    tab.click("Weave it")
    expect is_loom_in_view(tab, height)

    tab.scroll_by(css("#loom"), 0.0, 350.0)
    tab.click("Sample book")
    expect not is_loom_in_view(tab, height)
    tab.click("Weave")
    expect is_loom_in_view(tab, height)
  }
}
