// Reads the swatches off the screen, and compares them with the thread that was dyed.
import test_tabs { css, open_tab }
import ./book_helpers { keep_at }
import ./craft/dye { Shade, shade_of }
import ./craft/skein_helpers { thread_of }
import ./screen_helpers { Hue, hue }

with test_tabs

fn hue_in_stars(shade: Shade) -> Hue {
  if shade == dye.undyed { return :white }
  if shade == shade_of([:marigold]) { return :yellow }
  if shade == shade_of([:madder]) { return :red }
  if shade == shade_of([:marigold, :indigo]) { :green } else { :purple }
}

test "a swatch is the thread's first 96 rows from the bottom up, in the loom's proportions" {
  set_time_limit(8m)
  tab = open_tab("/")
  weft = thread_of(:stars)
  for width in [132, 178] { keep_at(tab, width) }
  tab.click("Sample book")
  [newer, older] = tab.bounding_boxes(css("article canvas")) else panic("there are two swatches")
  expect newer.x < older.x and newer.y == older.y and (newer.height - older.height).abs() < 1.0

  // There's room for two ends of turn on each side.
  end = newer.width / 182.0
  row_height = newer.height / 96.0
  expect (row_height / end - 4.0 / 3.0).abs() < 0.01
  for row in 0..96 {
    // The dye wicks along a row, so it's read only in the middle of a stretch.
    var places_read = 0
    for along in 3..175 by 7 {
      near = List.filled_by(5, k => weft.at(row * 181 + along - 2 + k))
      if near.any(other => other != near[0]) { continue }
      x = F64(if row % 2 == 0 { along } else { 177 - along }) + 2.5
      y = newer.height - (F64(row) + 0.5) * row_height
      expect hue(tab.color_at(css("article:first-child canvas"), x * end, y))
        == hue_in_stars(near[0])
      places_read += 1
    }

    expect places_read >= 3
  }
}
