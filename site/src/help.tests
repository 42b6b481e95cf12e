import test_tabs { css, open_tab }

with test_tabs

test "the keys nudge the width and go from mark to mark, as far as the last" {
  tab = open_tab("/")
  for (key, width) in [("]", 178), (",", 177), (",", 147), ("[", 146), (".", 147), (".", 177)] {
    tab.press(key)
    expect tab.value("Width") == "{width}"
  }

  for _ in 0..4 { tab.press(".") }
  expect tab.value("Width") == "222"
}

test "a dip by key can be undone by key" {
  tab = open_tab("/")
  tab.click("New skein")
  tab.press("2")
  expect tab.has_text(css(".caption"), "dip again")
  tab.press("ctrl+z")
  expect tab.has_text(css(".caption"), "Drag across the skein")
}

test "the sheet explains the craft and lists the keys" {
  tab = open_tab("/")
  tab.press("?")
  expect tab.is_visible("How weft ikat works") and tab.is_visible("One end wider")
  expect tab.has_text(css("dialog"), "tag in a square frame, at 177, is the frame's own width")
  tab.click("Back to the loom")
  expect not tab.is_visible("One end wider")
}

test "the sheet explains the sample book, and what's saved" {
  tab = open_tab("/")
  tab.press("?")
  for words in [
    "“Keep this cloth” saves",
    "tying plan",
    "a step for each dye",
    "saved whenever you change it yourself",
  ] {
    expect tab.has_text(css("dialog"), words)
  }
}
