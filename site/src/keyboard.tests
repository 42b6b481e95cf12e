// Whatever a pointer can do or find out on the page, the keys can too.
import test_tabs { BrowserTab, TestColor, css, open_tab, role, wait }
import ./book_helpers { choose }
import ./page_helpers { open_fine_workshop, open_workshop }
import ./screen_helpers { color_on_loom, draw, on_spot }

with test_tabs

fn press_all(tab: BrowserTab, keys: Str) {
  for key in keys.split(' ') { tab.press(key) }
}

test "the arrows aim from the skein's middle, and a held space bar ties one stroke" {
  set_time_limit(8m)
  tab = open_fine_workshop()
  tab.focus("Fold")
  press_all(tab, "tab left left left up")
  tab.key_down("space")
  tab.press("left")
  tab.key_repeat("space")
  press_all(tab, "left down")
  tab.key_up("space")
  expect tab.is_enabled("Cut the ties")
  press_all(tab, "down tab")
  draw(tab)

  for (column, bundle) in [(27, 17), (26, 17), (25, 17), (25, 16)] {
    expect on_spot(tab, column, bundle).has(:brown)
  }

  for (column, bundle) in [(30, 16), (27, 16), (25, 15)] {
    expect on_spot(tab, column, bundle) == [:white, :white, :white]
  }

  tab.click("Undo")
  expect tab.is_disabled("Cut the ties")
}

// A line across the loom, which passes through the glass in both of the places that are tried.
fn across_the_loom(tab: BrowserTab) -> List<TestColor> {
  draw(tab)
  List.filled_by(13, k => color_on_loom(tab, 40.0 + F64(k) * 18.0, 165.0))
}

test "the keys hold the glass over the loom and the bolt, just as the pointer does" {
  set_time_limit(8m)
  tab = open_workshop()
  tab.click("Pause")
  bare = across_the_loom(tab)
  for (control, id) in [("Weave 222 ends wide", "#loom"), ("Sample book", "#bolt")] {
    tab.focus(control)
    press_all(tab, "tab left left down")
    by_keys = across_the_loom(tab)
    expect by_keys != bare

    // The glass starts in the middle, and each press moves it by a fiftieth.
    tab.press("shift+tab")
    box = tab.bounding_box(css(id))
    tab.point_at(css(id), box.width * 0.46, box.height * 0.52)
    expect across_the_loom(tab) == by_keys
  }
}

test "the switch for easing says what it does when Tab comes to it" {
  tab = open_tab("/")
  tab.focus("Wider")
  tab.press("tab")
  wait(1s)
  expect tab.is_visible("At a marked width, tighten or loosen the turns until the rows are in line")
}

// An empty element stands for something that the scene draws, so any new one is counted too.
test "Tab comes to each thing that the scene draws, and brings up each tip" {
  set_time_limit(8m)
  tab = open_tab("/")
  tab.click("New skein")
  tab.focus("How it works")

  // A label may repeat its field's tip.
  tipped = "[data-tip]:not(:has([data-tip]))"
  var things = 0, tips = 0
  for _ in 0..100 {
    tab.press("tab")
    wait(1s)
    things += tab.count(css("main div:empty:focus"))
    if tab.count(css("{tipped}:focus-within")) == 1 {
      tip = tab.attribute(css("{tipped}:focus-within"), "data-tip") else panic("it has a tip")
      expect tab.is_visible(tip)
      tips += 1
    }

    if tab.is_focused(role(:button, "How it works")) { break }
  }

  expect things == tab.count(css("main div:empty:not(.toasts)"))
  expect tips == tab.count(css(tipped))
}

test "the keys keep a cloth, and reach all that the book offers" {
  set_time_limit(8m)
  tab = open_tab("/")
  tab.press("]")
  tab.focus("Ease the turns")
  press_all(tab, "tab enter ] tab enter")
  wait(6s)

  // After Close come the name and then the four buttons.
  press_all(tab, "tab tab end 1 tab tab tab enter tab enter")
  expect test_tabs.becomes_true(10s, () => tab.downloads().size == 1)
  expect tab.downloads()[0].name == "Tying plan for Untitled1 at 178.png"
  press_all(tab, "escape shift+tab shift+tab enter")
  expect tab.value("Width") == "178" and tab.is_focused("Sample book") and tab.is_disabled("Undo")

  press_all(tab, "2 enter tab tab tab tab enter")
  expect tab.is_enabled("Weave it") and tab.is_enabled("Undo")
  press_all(tab, "enter tab tab tab tab tab tab enter tab enter")
  expect tab.has_text(css("dialog"), "There are none yet.")
  tab.press("escape")
  expect tab.is_focused("Sample book")
}

test "the keys dye and weave a thread of one shade, which has no tag to go to" {
  set_time_limit(8m)
  tab = open_workshop()
  for jar in ["1", "4"] {
    tab.press(jar)
    wait(3s)
  }

  tab.press("p")
  expect tab.is_visible("Weave") and not tab.is_visible("Pause")
  tab.press("w")
  expect tab.is_visible("Pause") and tab.count(css(".tag")) == 0
  for key in [",", "."] {
    tab.press(key)
    expect tab.value("Width") == "177"
  }

  for _ in 0..61 { tab.press("]") }
  expect tab.value("Width") == "237"
  tab.click("Keep this cloth")
  choose(tab, 237, "Tying plan")
  expect tab.texts(css(".step"))
    == ["1. Marigold Nothing to tie or untie.", "2. Walnut Nothing to tie or untie."]
}
