import test_tabs { BrowserTab, css, open_tab, wait }
import ./craft/skein_helpers { skein_of }
import ./page_helpers {
  choose_tools, dip, have_teacher_make, open_page, open_weaving, open_workshop, stroke_between,
}
import ./screen_helpers { color_on_loom, draw, is_dyed, on_loom }

with test_tabs

test "the marks are listed, and the report says how the width stands to them" {
  tab = open_tab("/")
  expect tab.texts(css(".tag")) == ["87", "102", "117", "132", "147", "177", "222"]
  expect tab.is_visible("Lined up: 71% of the thread repeats after 360 ends, which is 2 rows.")
  tab.click("Wider")
  expect tab.is_visible("Drifting: 1 end wider than the mark at 177.")
  tab.type("Width", "130")
  expect tab.is_visible("Drifting: 2 ends narrower than the mark at 132.")
  tab.click("Ease the turns")
  tab.click("Weave 102 ends wide")
  expect tab.is_visible("Plaid: 61% of the thread repeats after 630 ends, which is 6 rows.")
  expect tab.texts(css(".stepper span")) == ["102 ends wide"]
  tab.click("Weave 87 ends wide")
  expect tab.is_disabled("Narrower")
}

test "only the frame's tag is framed, and its tip says where it comes from" {
  tab = open_tab("/")
  expect tab.texts(css(".tag.framed")) == ["177"]
  expect tab.attribute("Weave 177 ends wide", "data-tip")
    == "The frame's own width, where your picture comes back. "
      + "71% of the thread repeats after 360 ends, which is 2 rows."
  expect tab.attribute("Weave 102 ends wide", "data-tip")
    == "61% of the thread repeats after 630 ends, which is 6 rows."
}

fn dip_and_weave(tab: BrowserTab) {
  dip(tab, "indigo")
  tab.click("Weave it")
}

fn weave_stroke(tab: BrowserTab, size: Str, fold: Str, from: (Int, Int), to: (Int, Int)) {
  tab.click("New skein")
  choose_tools(tab, size, fold)
  stroke_between(tab, from, to)
  dip_and_weave(tab)
}

// The gold tags, and then the blue ones.
fn tags(tab: BrowserTab) -> (Text, Text) {
  (tab.texts(css(".tag.rows-2")).join(" "), tab.texts(css(".tag:not(.rows-2)")).join(" "))
}

fn lined_up(percent: Int) -> Text {
  "Lined up: {percent}% of the thread repeats after 360 ends, which is 2 rows."
}

const easing_report = "Easing the turns at the edges, to bring the rows into line."
const out_of_line = "Out of line: ease the turns to bring the picture back."

test "a student's own picture has a gold tag at 177, which eases it back after a drift" {
  set_time_limit(8m)
  tab = open_workshop()
  weave_stroke(tab, "Fine", "Large tiles", (8, 26), (21, 14))
  expect tags(tab) == ("87 132 177", "") and tab.is_visible(lined_up(92))

  // The loom weaves five rows a second.
  tab.click("Wider")
  wait(5s)
  expect tab.is_visible("Drifting: 1 end wider than the mark at 177.")
  tab.click("Weave 177 ends wide")
  expect tab.is_visible(easing_report)
  wait(5600ms)
  expect tab.is_visible(lined_up(92))
}

test "177 is gold where 178 matches better, where a plaid does, and where nothing stands out" {
  set_time_limit(8m)
  tab = open_workshop()
  weave_stroke(tab, "Fine", "No fold", (35, 15), (46, 25))
  expect tags(tab) == ("177", "87")
  weave_stroke(tab, "Broad", "Large tiles", (48, 14), (32, 14))
  expect tags(tab) == ("87 177", "102 110") and tab.is_visible(lined_up(91))
  weave_stroke(tab, "Broad", "No fold", (25, 16), (20, 16))
  expect tab.texts(css(".tag.rows-2")).has("177") and tab.is_visible(lined_up(99))
  weave_stroke(tab, "Fine", "No fold", (10, 16), (40, 16))
  expect tags(tab) == ("177", "") and tab.is_visible(lined_up(97))
}

fn expect_tags_clear(tab: BrowserTab) {
  for (width, height) in [
    (320, 568), (390, 800), (600, 800), (900, 700), (1100, 700), (1920, 1080),
  ] {
    tab.resize(width, height)
    boxes = tab.bounding_boxes(css(".tag"))
    for at, box in boxes { expect not boxes[..at].any(other => other.overlaps(box)) }
  }
}

test "no tag covers another, even where two of a kind are 8 ends apart" {
  set_time_limit(8m)
  tab = open_workshop()
  weave_stroke(tab, "Broad", "Large tiles", (48, 17), (9, 18))
  expect tags(tab) == ("87 132 177", "96 104 118")
  expect_tags_clear(tab)
}

test "no tag covers another where they're 30 ends apart, as the lozenges' are" {
  set_time_limit(8m)
  tab = open_workshop()
  have_teacher_make(tab, "Lozenges")
  expect tags(tab) == ("87 117 147 177 207 237", "102 132 162")
  expect_tags_clear(tab)
}

test "a thread of one shade has no tags" {
  set_time_limit(8m)
  tab = open_workshop()
  dip_and_weave(tab)
  expect tags(tab) == ("", "")
  expect tab.is_visible("No repeat stands out in this thread, so the loom has no marks.")
}

test "without easing, the stars are out of line after a drift, until it's switched back on" {
  set_time_limit(8m)
  tab = open_workshop()
  tab.click("Ease the turns")
  expect tab.is_visible(lined_up(71))
  tab.click("Wider")
  wait(8s)
  tab.click("Narrower")
  expect tab.is_visible(out_of_line)
  wait(3s)
  expect tab.is_visible(out_of_line)
  tab.click("Ease the turns")
  expect tab.is_visible(easing_report)
  wait(5600ms)
  expect tab.is_visible(lined_up(71))
}

// Of two stops that are a row apart, one has the shuttle on the right, with a wide row to come.
test "the loom isn't lined up while the shuttle has yet to come back from a wider row" {
  set_time_limit(8m)
  tab = open_workshop()
  tab.click("Wider")
  wait(2s)
  for _ in 0..2 {
    wait(200ms)
    tab.click("Narrower")
    expect tab.is_visible(easing_report)
    tab.click("Wider")
  }
}

test "a paused loom says at once that the stars have to be eased at 132, or are out of line" {
  set_time_limit(8m)
  tab = open_page()

  // At one row a second, there are two rows at 177 and eleven at 133.
  tab.click("Slow")
  tab.click("Weave it")
  wait(1500ms)
  tab.type("Width", "133")
  wait(11s)
  tab.click("Pause")
  tab.click("Weave 132 ends wide")
  expect tab.texts(css(".report")) == [easing_report]
  tab.click("Ease the turns")
  expect tab.texts(css(".report")) == [out_of_line]

  tab.click("Ease the turns")
  tab.click("Weave")
  wait(6s)
  expect tab.texts(css(".report")) == [easing_report]
  wait(1s)
  expect tab.is_visible("Lined up: 75% of the thread repeats after 270 ends, which is 2 rows.")
}

test "the loom gives the figures of an untagged width that stands out, for the thread on it" {
  set_time_limit(8m)
  tab = open_page()
  have_teacher_make(tab, "Lozenges")
  tab.type("Width", "107")
  expect tab.texts(css(".report"))
    == ["No tag here, but 57% of the thread repeats after 660 ends, which is 6 rows."]
  weave_stroke(tab, "Broad", "Large tiles", (42, 8), (24, 7))
  tab.type("Width", "110")
  expect tab.texts(css(".report"))
    == ["No tag here, but 85% of the thread repeats after 678 ends, which is 6 rows."]
  tab.type("Width", "107")
  expect tab.texts(css(".report")) == ["Drifting: 2 ends narrower than the mark at 109."]
}

test "the controls stay put when a longer line comes under them" {
  set_time_limit(8m)
  tab = open_weaving(skein_of(:lozenges))
  for (width, height) in [(960, 700), (390, 800)] {
    tab.resize(width, height)
    tab.type("Width", "191")
    before = tab.bounding_box("Wider")
    tab.click("Wider")
    expect tab.has_text(css(".report"), "No tag here") and tab.bounding_box("Wider") == before
  }
}

test "a new width narrows the later rows, and leaves the earlier ones as they were" {
  set_time_limit(8m)
  tab = open_workshop()
  wait(8s)
  tab.click("Weave 132 ends wide")
  wait(6s)
  draw(tab)

  // About 30 narrow rows are above the wide ones.
  expect on_loom(tab, 165.0, 100.0) is :dark | :brown
  expect on_loom(tab, 165.0, 168.0) is :white | :purple
  expect color_on_loom(tab, 132.0, 45.0).r > 200 and on_loom(tab, 132.0, 45.0) != :yellow
}

test "each mark has a colored warp thread, right under its tag" {
  set_time_limit(8m)
  tab = open_workshop(1600, 900)

  // The cloth is kept narrow, so that the warp is bare under both tags.
  tab.click("Weave 132 ends wide")
  wait(10s)
  draw(tab)
  for (width, is_solid) in [(222, true), (147, false)] {
    tag = tab.bounding_box("Weave {width} ends wide")
    seen = tab.color_at(css("canvas"), tag.x + tag.width / 2.0, tag.y + 200.0)
    expect if is_solid { seen.r > seen.b + 70 } else { seen.b > seen.r + 30 }
  }
}

test "a new width shows at once as a ghost on the warp, which then fades" {
  set_time_limit(8m)
  tab = open_workshop()
  tab.click("Pause")
  draw(tab)
  bare = color_on_loom(tab, 135.0, 76.0)
  tab.click("Weave 222 ends wide")
  draw(tab)
  expect color_on_loom(tab, 135.0, 76.0).r > bare.r + 25

  tab.click("Weave")
  wait(7s)
  tab.click("Pause")
  draw(tab)
  expect (color_on_loom(tab, 135.0, 56.0).r - bare.r).abs() < 25
}

test "easing leaves loops of dyed thread at both edges" {
  set_time_limit(8m)
  tab = open_workshop()
  tab.type("Width", "180")
  wait(6s)
  tab.click("Weave 177 ends wide")
  expect tab.is_visible(easing_report)
  wait(4s)
  tab.click("Pause")
  draw(tab)

  for x in [-4.0, 181.0] {
    expect List.filled_by(10, k => on_loom(tab, x, 88.0 + F64(k))).any(is_dyed)
    expect not List.filled_by(5, k => on_loom(tab, x, 160.0 + F64(k))).any(is_dyed)
  }
}
