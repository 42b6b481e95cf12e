import test_tabs { css, open_tab, wait }
import ./looking { is_dyed, color_on_loom, draw, on_loom, open_workshop }

with test_tabs

test "the marks are listed, and the report says how the width stands to them" {
  tab = open_tab("/")
  expect tab.texts(css(".tag")) == ["87", "109", "117", "132", "154", "177", "199", "222"]
  expect tab.is_visible("Lined up: 71% of the thread repeats after 360 ends, which is 2 rows.")
  tab.click("Wider")
  expect tab.is_visible("Drifting: 1 end wider than the mark at 177.")
  tab.type("Width", "130")
  expect tab.is_visible("Drifting: 2 ends narrower than the mark at 132.")
  tab.click("Ease the turns")
  tab.click("Weave 109 ends wide")
  expect tab.is_visible("Plaid: 65% of the thread repeats after 448 ends, which is 4 rows.")
  expect tab.texts(css(".stepper span")) == ["109 ends wide"]
  tab.click("Weave 87 ends wide")
  expect tab.is_disabled("Narrower")
}

expect report(177, [], false) == "No repeat stands out in this thread, so the loom has no marks."

test "a new width narrows the later rows, and leaves the earlier ones as they were" {
  set_time_limit(8m)
  tab = open_workshop()
  wait(8s)
  tab.click("Weave 132 ends wide")
  wait(6s)
  draw(tab)

  // About 30 narrow rows are above the wide ones.
  expect on_loom(tab, 165.0, 100.0) is :dark | :brown
  expect on_loom(tab, 165.0, 168.0) is :white | :purple
  expect color_on_loom(tab, 132.0, 45.0).r > 200 and on_loom(tab, 132.0, 45.0) != :yellow
}

test "each mark has a colored warp thread, right under its tag" {
  set_time_limit(8m)
  tab = open_workshop(1600, 900)
  draw(tab)
  for (width, is_solid) in [(222, true), (199, false)] {
    tag = tab.bounding_box("Weave {width} ends wide")
    seen = tab.color_at(css("canvas"), tag.x + tag.width / 2.0, tag.y + 200.0)
    expect if is_solid { seen.r > seen.b + 70 } else { seen.b > seen.r + 30 }
  }
}

test "a new width shows at once as a ghost on the warp, which then fades" {
  set_time_limit(8m)
  tab = open_workshop()
  tab.click("Pause")
  draw(tab)
  bare = color_on_loom(tab, 135.0, 76.0)
  tab.click("Weave 222 ends wide")
  draw(tab)
  expect color_on_loom(tab, 135.0, 76.0).r > bare.r + 25

  tab.click("Weave")
  wait(7s)
  tab.click("Pause")
  draw(tab)
  expect (color_on_loom(tab, 135.0, 56.0).r - bare.r).abs() < 25
}

test "easing leaves loops of dyed thread at both edges" {
  set_time_limit(8m)
  tab = open_workshop()
  tab.type("Width", "180")
  wait(6s)
  tab.click("Weave 177 ends wide")
  expect tab.is_visible("Easing the turns at the edges, to bring the rows into line.")
  wait(4s)
  tab.click("Pause")
  draw(tab)

  for x in [-4.0, 181.0] {
    expect List.filled_by(10, k => on_loom(tab, x, 88.0 + F64(k))).any(is_dyed)
    expect not List.filled_by(5, k => on_loom(tab, x, 160.0 + F64(k))).any(is_dyed)
  }
}
