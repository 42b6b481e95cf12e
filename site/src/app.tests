import test_tabs { css, open_tab, wait }
import ./looking { draw, on_loom, open_workshop }

with test_tabs

test "a browser without WebGPU is told so" {
  expect open_tab("/").is_visible("This page needs WebGPU.")
}

test "the loom weaves stars, from the fell downward" {
  set_time_limit(2m)
  tab = open_workshop()
  wait(24s)
  draw(tab)

  // About 122 rows are woven, so the second row of stars is centered 25 rows below the fell.
  expect on_loom(tab, 88.0, 113.0) == :yellow
  expect on_loom(tab, 70.0, 103.0) == :white
  expect on_loom(tab, 44.0, 113.0) == :red
  expect on_loom(tab, 44.0, 152.0) == :green
  expect on_loom(tab, -17.0, 150.0) == :brown
  expect on_loom(tab, -35.0, 150.0) == :dark
}
