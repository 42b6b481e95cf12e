import test_tabs { BrowserTab, TestColor, css, open_tab, wait }
import ./craft/skein_helpers { skein_of }
import ./page_helpers { open_page, open_weaving, open_workshop, stroke }
import ./screen_helpers { color_on_loom, draw, is_dyed, on_bench, on_bolt, on_loom, point_on_loom }

with test_tabs

test "a browser without WebGPU is told so" {
  expect open_tab("/").is_visible("This page needs WebGPU.")
}

test "the loom weaves stars, from the fell downward" {
  set_time_limit(8m)
  tab = open_workshop()
  wait(24s)
  draw(tab)

  // About 122 rows are woven, so the second row of stars is centered 25 rows below the fell.
  expect on_loom(tab, 88.0, 113.0) == :yellow
  expect on_loom(tab, 70.0, 103.0) == :white
  expect on_loom(tab, 44.0, 113.0) == :red
  expect on_loom(tab, 44.0, 152.0) == :green
  expect on_loom(tab, -17.0, 150.0) == :brown
  expect on_loom(tab, -35.0, 150.0) == :dark
}

// How far across the loom the shuttle's pale wood is, to the nearest ten ends.
fn shuttle_places(tab: BrowserTab) -> List<Int> {
  List.filled_by(21, k => k * 10 - 10).filter(x => color_on_loom(tab, F64(x), 75.3).r > 140)
}

test "the dyed thread runs from the reel, and the shuttle crosses the warp" {
  set_time_limit(8m)
  tab = open_workshop()
  draw(tab)
  first = shuttle_places(tab)
  wait(100ms)
  draw(tab)
  second = shuttle_places(tab)
  expect List.filled_by(9, k => on_loom(tab, 19.0, 33.0 + F64(k) * 0.5)).any(is_dyed)
  expect 1 <= first.size <= 3 and 1 <= second.size <= 3 and first != second
  expect List
    .filled_by(11, k => on_loom(tab, -44.0 + F64(k), 48.0))
    .any(seen => seen is :red | :purple)
}

test "what's tied and dipped at the bench appears in the later rows, the same way round" {
  set_time_limit(8m)
  tab = open_workshop()
  tab.type("Fold", "No fold")
  for bundle in [3, 5] { stroke(tab, 8, 20, bundle) }
  tab.click("Dip in indigo")
  expect tab.is_disabled("Weave it")
  wait(4s)
  tab.click("Weave it")
  wait(6s)
  draw(tab)

  // About 32 rows are new, and the ties were on the 7th to the 18th of them.
  expect on_loom(tab, 40.0, 106.0) == :white
  for (x, y) in [(137.0, 106.0), (40.0, 88.0), (40.0, 119.0)] { expect on_loom(tab, x, y) == :blue }
  expect on_loom(tab, 44.0, 135.0) is :red | :purple
}

test "the bolt shows the morning's cloth, and all of it comes back if the GPU is lost" {
  set_time_limit(8m)
  tab = open_workshop()
  tab.click("Pause")
  tab.lose_gpu(1s)
  wait(6s)
  draw(tab)

  // The stars' red ground is at the top, and the indigo wells are from 470 to 620 rows down.
  expect on_bolt(tab, 88.0, 50.0) == :red and on_bolt(tab, 215.0, 50.0) == :dark
  expect List.filled_by(8, k => on_bolt(tab, 205.0, 490.0 + F64(k) * 15.0)).has(:blue)
  expect on_loom(tab, 44.0, 120.0) == :green
}

test "the glass magnifies the cloth under the pointer, and shows the bolt's from alongside" {
  set_time_limit(8m)
  tab = open_workshop()
  tab.click("Pause")

  // A diamond's red heart is 21 ends wide, with yellow round it, and it fills the glass.
  point_on_loom(tab, 43.5, 146.0)
  draw(tab)
  expect on_loom(tab, 43.5 + 14.0, 146.0) == :red and on_loom(tab, 43.5 - 14.0, 146.0) == :red

  hanging = tab.bounding_box(css("#bolt"))
  tab.point_at(css("#bolt"), hanging.width / 2.0, hanging.width * 760.0 / 277.0)
  draw(tab)
  expect on_loom(tab, 43.5 + 14.0, 146.0) == :yellow
  expect List.filled_by(6, k => on_loom(tab, 235.0, 110.0 + F64(k) * 9.0)).has(:blue)
}

// How many times a line across the loom goes from the dark wall on to a thread.
fn threads_between(tab: BrowserTab, left: F64, right: F64, y: F64) -> Int {
  reds = List.filled_by(80, k => color_on_loom(tab, left + (right - left) * F64(k) / 79.0, y).r)
  bar = (reds.min() else panic("there are 80")) + 25
  List.filled_by(79, k => reds[k] <= bar < reds[k + 1]).count(is_edge => is_edge)
}

test "beyond the cloth's edge, the glass shows the bare warp" {
  set_time_limit(8m)
  tab = open_workshop()
  tab.click("Pause")

  // Eight ends are magnified to 28, where the loom itself would show 14 threads.
  point_on_loom(tab, 190.0, 146.0)
  draw(tab)
  expect threads_between(tab, 176.0, 204.0, 146.0) == 8

  // Beside the bolt, 16 ends of the glass have 20 of the warp, and every other one is drawn.
  (hanging, loom) = (tab.bounding_box(css("#bolt")), tab.bounding_box(css("#loom")))
  tab.point_at(css("#bolt"), hanging.width * 230.0 / 277.0, 90.0)
  draw(tab)
  end = loom.width / 310.0
  center = (hanging.x - loom.x) / end - 48.0 - 38.0
  expect threads_between(tab, center - 8.0, center + 8.0, 90.0 / end) == 10
}

test "on a phone, the bench is below the loom, and a finger ties the skein" {
  set_time_limit(8m)
  tab = open_workshop(390, 800)
  (loom, bench) = (tab.bounding_box(css("#loom")), tab.bounding_box(css("#bench")))
  expect bench.y > loom.y + loom.height and bench.width > 300.0
  expect not tab.overflows_horizontally(css("html"))

  tab.finger_down(css("#skein"), 40.0, 40.0)
  tab.finger_move(css("#skein"), 90.0, 40.0)
  tab.finger_up()
  expect tab.is_visible("Now choose a jar. What's tied will stay white.")
}

test "on a phone that's held sideways, the loom has room for the stars" {
  set_time_limit(8m)
  tab = open_page(844, 340)
  tab.click("Pause")
  draw(tab)
  expect on_loom(tab, 44.0, 120.0) == :green and on_loom(tab, 44.0, 146.0) == :red
}

test "the page fits the narrowest phone" {
  set_time_limit(8m)
  expect not open_page(320, 568).overflows_horizontally(css("html"))
}

test "in a window of any shape, the page fits across and the loom shows half a picture or more" {
  set_time_limit(8m)
  tab = open_tab("/")
  for width in [320, 360, 390, 568, 599, 600, 667, 844, 899, 900, 1280, 2560] {
    for height in [240, 340, 480, 600, 800, 1400] {
      tab.resize(width, height)
      expect not tab.overflows_horizontally(css("html"))

      // The cloth lies flat from the fell at 80 ends to the roller, which is 17 from the bottom.
      loom = tab.bounding_box(css("#loom"))
      end = loom.width / 310.0
      rows_shown = (loom.height / end - 80.0 - 17.0) * 3.0 / 4.0
      expect rows_shown >= 48.0
      expect tab.bounding_box("Weave 222 ends wide").width < 30.0 * end
    }
  }
}

test "in a window of any width, nothing moves when the line under the loom changes" {
  set_time_limit(8m)
  tab = open_weaving(skein_of(:lozenges))
  for width in [320, 360, 390, 480, 568, 600, 667, 768, 899, 900, 960, 1024, 1100, 1280, 2560] {
    tab.resize(width, 700)
    heights = ["178", "177", "132", "192"].map(ends => {
      tab.type("Width", ends)
      (tab.bounding_box(css("#loom")).height, tab.bounding_box(css(".report")).height)
    })

    expect heights.all(pair => pair == heights[0])
  }
}

fn down_the_cloth(tab: BrowserTab) -> List<TestColor> {
  List.filled_by(12, k => color_on_loom(tab, 44.0, 90.0 + F64(k) * 9.0))
}

// Nine repeats of the stars take the cloth past the end of the GPU's ring of 2048 rows.
test "the cloth is still right after the oldest rows have been cut off and written over" {
  set_time_limit(8m)
  tab = open_workshop()
  tab.click("Fast")
  wait(36s)
  tab.click("Pause")
  draw(tab)
  row_by_row = down_the_cloth(tab)

  // A new GPU is sent all the rows at once, on both sides of the ring's end.
  tab.lose_gpu(1s)
  wait(6s)
  draw(tab)
  expect down_the_cloth(tab) == row_by_row
  expect on_loom(tab, 44.0, 120.0) == :green and on_loom(tab, 44.0, 146.0) == :red
  expect on_loom(tab, 88.0, 211.0) == :yellow
  expect on_bolt(tab, 88.0, 50.0 + 8.0 * 96.0) == :red
}

test "a wet skein drips, and its thread is seen running to the reel" {
  set_time_limit(8m)
  tab = open_workshop()
  tab.click("Dip in madder")
  wait(2300ms)
  tab.click("Weave it")
  draw(tab)
  expect List.filled_by(90, k => on_bench(tab, F64(k) * 2.0, 163.0)).has(:red)
  expect List.filled_by(70, k => on_bench(tab, 196.0 + F64(k) * 0.7, 90.0)).has(:red)
}

test "nothing that a visitor clicks or types at random breaks the page" {
  set_time_limit(8m)
  open_workshop().run_random_steps(60)
}
