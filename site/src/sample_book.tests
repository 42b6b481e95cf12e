import test_tabs { css, open_tab, wait }
import ./book_helpers { keep_at, last_notice, on_sample, remove_sample, widths, widths_in_book }
import ./page_helpers { make_indigo_skein, open_page }
import ./saving_helpers { expect_indigo_skein }

with test_tabs

test "a cloth is kept once for each width, and the newest comes first after a reload" {
  set_time_limit(8m)
  tab = open_tab("/")
  tab.click("Sample book")
  expect tab.has_text(css("dialog"), "There are none yet.")
  tab.press("escape")

  keep_at(tab, 132)
  expect last_notice(tab).starts_with("Kept in the sample book, at 132 ends.")
  tab.click("Keep this cloth")
  expect last_notice(tab).contains("already in the book") and widths_in_book(tab) == [132]
  keep_at(tab, 178)
  keep_at(tab, 150)
  tab.reload()
  expect widths_in_book(tab) == [150, 178, 132]
}

test "keeping leaves the teacher at work" {
  set_time_limit(8m)
  tab = open_tab("/")
  tab.click("Keep this cloth")
  expect widths_in_book(tab) == [177]
  expect tab.is_checked("Let her carry on") and tab.is_disabled("Undo") and tab.is_visible("Pause")
}

test "two tabs have one book, and neither loses the other's samples" {
  set_time_limit(8m)
  (first, second) = (open_tab("/"), open_tab("/"))
  keep_at(first, 100)
  keep_at(second, 101)
  keep_at(second, 100)
  expect last_notice(second).contains("already in the book")
  second.click("Sample book")
  keep_at(first, 102)
  expect widths(second) == [102, 101, 100] and widths_in_book(first) == [102, 101, 100]
}

test "a tab that hasn't heard of a sample neither loses it nor keeps it again" {
  set_time_limit(8m)
  (tab, elsewhere) = (open_tab("/"), open_tab("/", browser: "elsewhere"))
  keep_at(elsewhere, 100)
  for key in elsewhere.stored_keys(:unsent) {
    tab.store(:unsent, key, elsewhere.stored(:unsent, key), is_heard: false)
  }

  keep_at(tab, 100)
  expect last_notice(tab).contains("already in the book")
  keep_at(tab, 101)
  expect widths_in_book(tab) == [101, 100]
}

test "an entry that can't be read is left alone, and spoils no other" {
  set_time_limit(8m)
  tab = open_tab("/")
  keep_at(tab, 100)
  damaged = `{"number":2,"name":"Short","sample":{"picture":{"shades":"AAAA"},"width":100}}`
  tab.store(:unsent, "sample/damaged", damaged)
  tab.reload()
  keep_at(tab, 101)
  expect widths_in_book(tab) == [101, 100] and tab.stored(:unsent, "sample/damaged") == damaged
}

test "a name is saved as it's typed, and sets off no shortcut" {
  set_time_limit(8m)
  tab = open_tab("/")
  for width in [132, 178] { keep_at(tab, width) }
  tab.click("Sample book")
  tab.type(on_sample(178, "Name"), "Stars, 1 wider, sheared")
  other = open_tab("/")
  other.click("Sample book")
  expect other.value(on_sample(178, "Name")) == "Stars, 1 wider, sheared"
  tab.press("escape")
  expect tab.value("Width") == "178" and tab.is_disabled("Undo")

  tab.reload()
  tab.click("Sample book")
  expect widths(tab).map(width => (width, tab.value(on_sample(width, "Name"))))
    == [(178, "Stars, 1 wider, sheared"), (132, "Untitled")]
  tab.type(on_sample(132, "Name"), "Older")
  expect widths(tab) == [178, 132]
}

test "a name that the browser won't save is refused, and the old one stays" {
  set_time_limit(8m)
  tab = open_tab("/")
  keep_at(tab, 132)
  tab.click("Sample book")
  tab.set_storage_full(true)
  tab.type("Name", "Mine")
  expect tab.count(css(".toast"), showing: "That name couldn't be saved.") == 1
  expect tab.value("Name") == "Untitled"
}

test "renaming doesn't bring back a sample that another tab has removed" {
  set_time_limit(8m)
  tab = open_tab("/")
  keep_at(tab, 132)
  tab.click("Sample book")
  for key in tab.stored_keys(:unsent) { tab.store(:unsent, key, none, is_heard: false) }
  tab.press_in("Name", "x")
  expect widths(tab) == [] and not tab.stored_keys(:unsent).any(key => key.starts_with("sample/"))
}

test "a sample stays unless the student says to remove it" {
  set_time_limit(8m)
  tab = open_tab("/")
  keep_at(tab, 132)
  tab.click("Sample book")
  tab.click("Remove")
  expect tab.is_visible("“Untitled”, at 132 ends, will be gone for good.")
  tab.click("Cancel")
  tab.click("Remove")
  tab.press("escape")
  expect widths(tab) == [132]

  // The focus has gone with the sample, and still the keys don't reach the workshop.
  remove_sample(tab, 132)
  tab.press("]")
  expect widths(tab) == []
  tab.click("Close")
  expect tab.value("Width") == "132"
}

test "removing a sample leaves the others, their names and the saved skein" {
  set_time_limit(8m)
  tab = open_page()
  for width in [100, 132, 178] { keep_at(tab, width) }
  tab.click("Sample book")
  for (width, name) in [(100, "One"), (132, "Two"), (178, "Three")] {
    tab.type(on_sample(width, "Name"), name)
  }

  tab.click("Close")
  wait(6s)
  make_indigo_skein(tab)
  tab.click("Sample book")
  remove_sample(tab, 132)
  tab.reload()
  expect_indigo_skein(tab)
  tab.click("Sample book")
  expect widths(tab).map(width => (width, tab.value(on_sample(width, "Name"))))
    == [(178, "Three"), (100, "One")]
}

test "a full book or a full browser refuses a cloth, and loses no sample" {
  set_time_limit(8m)
  tab = open_tab("/")
  for width in 87..=111 { keep_at(tab, width) }
  expect last_notice(tab).starts_with("The book is full.")
  tab.click("Sample book")
  all = List.filled_by(24, k => 110 - k)
  expect widths(tab) == all
  remove_sample(tab, 100)
  tab.click("Close")

  tab.set_storage_full(true)
  tab.click("Keep this cloth")
  rest = all.filter(width => width != 100)
  expect last_notice(tab).contains("couldn't be saved") and widths_in_book(tab) == rest
  tab.set_storage_full(false)
  tab.click("Keep this cloth")
  expect last_notice(tab).starts_with("Kept") and widths_in_book(tab) == [111] + rest
}

test "a notice covers no button that's wanted next, and Close stays in view" {
  set_time_limit(8m)
  tab = open_tab("/")
  for at, (width, height) in [(1100, 700), (600, 800), (390, 640), (390, 800)] {
    tab.resize(width, height)
    keep_at(tab, 100 + at)
    notice = tab.bounding_box(css(".toast"))
    expect not notice.overlaps(tab.bounding_box(css(".keeping")))
    tab.click("Sample book")
    tab.scroll_by(css("dialog"), 0.0, 2000.0)
    close = tab.bounding_box("Close")
    expect close.y > 0.0 and not close.overlaps(tab.bounding_box(css(".toast")))
    tab.click("Close")
    tab.click("Dismiss")
  }
}
