// The chart for one step of a tying plan, as it would be drawn on squared paper.
import browser
import math { tau }
import ../craft/skein { Skein, bundles, columns }
import ./colors

// In pixels. A spot has the same shape as on the frame.
const spot_width = 12
const spot_height = 16
const left = 44
const top = 8
const right = left + columns * spot_width
const bottom = top + bundles * spot_height
pub const width = right + 14
pub const height = bottom + 36

pub const ink = "#111"

// Its top left corner is at the pen's origin.
pub fn paint(pen: CanvasRenderingContext2D, work: Skein) {
  pen.fill_style = "white"
  pen.fill_rect(0, 0, width, height)
  for spot, shade in work.shades {
    if spot == 0 or shade != work.shades[spot - 1] {
      pen.fill_style = colors.css(colors.of_shade(shade))
    }

    (x, y) = (middle_of_column(spot % columns), middle_of_bundle(spot / columns))
    pen.fill_rect(x - spot_width / 2, y - spot_height / 2, spot_width, spot_height)
  }

  paint_grid(pen)
  paint_numbers(pen)

  // A tie is a black dot in a white ring, which shows on any color and leaves that to be seen.
  paint_dots(pen, work.ties, "white", 4.6)
  paint_dots(pen, work.ties, ink, 3.3)
}

fn middle_of_column(column: Int) -> Int { left + column * spot_width + spot_width / 2 }

fn middle_of_bundle(bundle: Int) -> Int { bottom - bundle * spot_height - spot_height / 2 }

fn paint_dots(pen: CanvasRenderingContext2D, ties: [Bool], color: Str, radius: F64) {
  pen.fill_style = color
  for spot, is_tied in ties {
    if not is_tied { continue }
    pen.begin_path()
    pen.arc(middle_of_column(spot % columns), middle_of_bundle(spot / columns), radius, 0, tau)
    pen.fill()
  }
}

// Every fifth line is darker, to count by.
fn paint_grid(pen: CanvasRenderingContext2D) {
  for column in 0..=columns {
    pen.fill_style = line_color(column, columns)
    pen.fill_rect(left + column * spot_width, top, 1, bottom - top)
  }

  for bundle in 0..=bundles {
    pen.fill_style = line_color(bundle, bundles)
    pen.fill_rect(left, bottom - bundle * spot_height, right - left, 1)
  }
}

fn line_color(line: Int, last: Int) -> Str {
  if line % 5 == 0 or line == last { "#000a" } else { "#7775" }
}

fn paint_numbers(pen: CanvasRenderingContext2D) {
  pen.fill_style = ink
  pen.font = "22px sans-serif"
  pen.text_align = :center
  pen.text_baseline = :middle
  for number in 1..=columns {
    if number != 1 and number % 5 != 0 { continue }
    pen.fill_text("{number}", middle_of_column(number - 1), bottom + 18)
    if number <= bundles {
      pen.fill_text("{number}", left / 2, middle_of_bundle(number - 1))
    }
  }
}
