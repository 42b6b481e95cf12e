import test_tabs { css, open_tab }
import ./keeping { keep_at, last_notice, widths, widths_in_book }

with test_tabs

test "a cloth is kept once for each width, and the newest comes first after a reload" {
  set_time_limit(8m)
  tab = open_tab("/")
  tab.click("Sample book")
  expect tab.has_text(css("dialog"), "There are none yet.")
  tab.press("escape")

  keep_at(tab, 132)
  expect last_notice(tab).starts_with("Kept in the sample book, at 132 ends.")
  tab.click("Keep this cloth")
  expect last_notice(tab).contains("already in the book") and widths_in_book(tab) == [132]
  keep_at(tab, 178)
  keep_at(tab, 150)
  tab.reload()
  expect widths_in_book(tab) == [150, 178, 132]
}

test "keeping leaves the teacher at work" {
  set_time_limit(8m)
  tab = open_tab("/")
  tab.click("Keep this cloth")
  expect widths_in_book(tab) == [177]
  expect tab.is_checked("Let her carry on") and tab.is_disabled("Undo") and tab.is_visible("Pause")
}

test "two tabs have one book, and neither loses the other's samples" {
  set_time_limit(8m)
  (first, second) = (open_tab("/"), open_tab("/"))
  keep_at(first, 100)
  keep_at(second, 101)
  keep_at(second, 100)
  expect last_notice(second).contains("already in the book")
  second.click("Sample book")
  keep_at(first, 102)
  expect widths(second) == [102, 101, 100] and widths_in_book(first) == [102, 101, 100]
}

test "a tab that hasn't heard of a sample neither loses it nor keeps it again" {
  set_time_limit(8m)
  (tab, elsewhere) = (open_tab("/"), open_tab("/", browser: "elsewhere"))
  keep_at(elsewhere, 100)
  for key in elsewhere.stored_keys(:unsent) {
    tab.store(:unsent, key, elsewhere.stored(:unsent, key), is_heard: false)
  }

  keep_at(tab, 100)
  expect last_notice(tab).contains("already in the book")
  keep_at(tab, 101)
  expect widths_in_book(tab) == [101, 100]
}

test "an entry that can't be read is left alone, and spoils no other" {
  set_time_limit(8m)
  tab = open_tab("/")
  keep_at(tab, 100)
  damaged = `{"number":2,"name":"Short","sample":{"picture":{"shades":"AAAA"},"width":100}}`
  tab.store(:unsent, "sample/damaged", damaged)
  tab.reload()
  keep_at(tab, 101)
  expect widths_in_book(tab) == [101, 100] and tab.stored(:unsent, "sample/damaged") == damaged
}
