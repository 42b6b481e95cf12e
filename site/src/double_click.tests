import random
import test_tabs { BrowserTab, css, open_tab, wait }
import ./book_helpers { keep_at, on_sample }
import ./craft/skein { Skein }
import ./craft/skein_helpers { skein_of }
import ./page_helpers { have_teacher_make, indigo_skein, make_indigo_skein, open_page }
import ./saving_helpers { saved_skein }

with test_tabs

const four_widths: List<Int> = [100, 101, 102, 103]

// The reload clears the notices away.
fn keep_quietly(tab: BrowserTab, widths: [Int]) {
  for width in widths { keep_at(tab, width) }
  tab.reload()
}

fn click_in_place(tab: BrowserTab) {
  tab.pointer_down()
  tab.pointer_up()
}

test "a double click on a sample's button doesn't tie the skein behind the book" {
  set_time_limit(8m)
  tab = open_page()
  make_indigo_skein(tab)
  keep_quietly(tab, four_widths)
  have_teacher_make(tab, "Fish")
  tab.click("Sample book")
  tab.double_click(on_sample(103, "Weave"))
  expect tab.value("Width") == "103" and tab.is_disabled("Cut the ties")
  expect saved_skein(tab) == indigo_skein()

  tab.click("Sample book")
  tab.double_click(on_sample(103, "Put on the frame"))
  expect tab.is_disabled("Cut the ties") and saved_skein(tab) == skein_of(:stars)
  wait(1s)
  click_in_place(tab)
  expect tab.count(css("dialog")) == 0 and tab.is_enabled("Cut the ties")
}

type Sheet = book | plan | help | question

// A way to close a sheet, by one of its buttons or else by its backdrop.
data Exit { sheet: Sheet, button: Text? }

fn exits(width: Int) -> List<Exit> {
  [
    Exit { sheet: :book, button: on_sample(width, "Weave") },
    Exit { sheet: :book, button: on_sample(width, "Put on the frame") },
    Exit { sheet: :book, button: "Close" },
    Exit { sheet: :book, button: none },
    Exit { sheet: :plan, button: "Back to the book" },
    Exit { sheet: :plan, button: none },
    Exit { sheet: :help, button: "Back to the loom" },
    Exit { sheet: :help, button: none },
    Exit { sheet: :question, button: "Cancel" },
    Exit { sheet: :question, button: "Remove it" },
  ]
}

// Returns the sheet's element.
fn open_sheet(tab: BrowserTab, sheet: Sheet, width: Int) -> Text {
  tab.click(if sheet == :help { "How it works" } else { "Sample book" })
  if sheet == :plan { tab.click(on_sample(width, "Tying plan")) }
  if sheet == :question { tab.click(on_sample(width, "Remove")) }
  wait(1s)
  css(if sheet == :plan { "dialog[aria-labelledby=plan-title]" } else { "dialog" })
}

// `share` says how far down the window a click on the backdrop is.
fn leave(tab: BrowserTab, way: Exit, width: Int, height: Int, share: F64, is_double: Bool) {
  sheet = open_sheet(tab, way.sheet, width)
  if way.button is none {
    box = tab.bounding_box(sheet)
    tab.point_at(sheet, -min(box.x / 2.0, 60.0), share * F64(height) - box.y)
  }

  if way.button is some(button) { tab.hover(button) }
  if is_double { tab.double_click(way.button else sheet) } else { click_in_place(tab) }
  wait(1s)
}

fn outcome(tab: BrowserTab) -> (Text, Skein?, List<Text>) {
  (tab.screen(), saved_skein(tab), tab.texts(css(":focus")))
}

test "a double click that closes any sheet does just what one click does, whatever lies behind" {
  set_time_limit(8m)
  (once, twice) = (open_tab("/", browser: "once"), open_tab("/", browser: "twice"))
  for tab in [once, twice] { keep_quietly(tab, four_widths) }
  var rng = random.new(1)
  for (across, down) in [(1100, 700), (390, 800), (768, 900), (1920, 1080)] {
    width = four_widths[rng.below(4)]
    for way in exits(width) {
      share = 0.1 + 0.8 * rng.float()
      for tab in [once, twice] {
        tab.resize(across, down)
        leave(tab, way, width, down, share, tab == twice)
      }

      expect outcome(twice) == outcome(once)
      for tab in [once, twice] {
        if way.sheet is :plan | :question { tab.click("Close") }
        wait(1s)
        if way.button == "Remove it" { keep_quietly(tab, [width]) }
      }
    }
  }
}

fn open_book_of_four() -> BrowserTab {
  tab = open_tab("/")
  tab.resize(1100, 700)
  keep_quietly(tab, four_widths)
  tab.click("Sample book")
  tab
}

// Where the middle of a control is, from the skein's corner.
fn on_skein(tab: BrowserTab, control: Str) -> (F64, F64) {
  (button, behind) = (tab.bounding_box(control), tab.bounding_box(css("#skein")))
  (button.x + button.width / 2.0 - behind.x, button.y + button.height / 2.0 - behind.y)
}

test "a slow or unsteady double click is dropped too, but not a click elsewhere" {
  set_time_limit(8m)
  tab = open_book_of_four()
  (x, y) = on_skein(tab, on_sample(103, "Weave"))
  tab.click(on_sample(103, "Weave"))
  wait(500ms)
  tab.point_at(css("#skein"), x + 4.0, y - 3.0)
  click_in_place(tab)
  expect tab.is_disabled("Cut the ties")
  tab.point_at(css("#skein"), x + 20.0, y)
  click_in_place(tab)
  expect tab.is_enabled("Cut the ties")
}

test "a double tap doesn't go through the book either" {
  set_time_limit(8m)
  tab = open_book_of_four()
  (x, y) = on_skein(tab, on_sample(103, "Weave"))
  tab.tap(on_sample(103, "Weave"))
  for is_late in [false, true] {
    tab.finger_down(css("#skein"), x + 12.0, y - 9.0)
    tab.finger_up()
    expect tab.is_enabled("Cut the ties") == is_late
    wait(1s)
  }
}

test "a double tap beside the help doesn't move the slider behind it" {
  set_time_limit(8m)
  tab = open_tab("/")
  tab.resize(1920, 1080)
  slider = tab.bounding_box("Width")
  (x, y) = (slider.width - 30.0, slider.height / 2.0)
  tab.click("How it works")
  wait(1s)
  sheet = tab.bounding_box(css("dialog"))
  tab.finger_down(css("dialog"), slider.x + x - sheet.x, slider.y + y - sheet.y)
  tab.finger_up()
  for width in ["177", "231"] {
    tab.finger_down("Width", x, y)
    tab.finger_up()
    expect tab.value("Width") == width
    wait(1s)
  }
}
