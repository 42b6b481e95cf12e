// A sample's swatch. It never moves, so it's painted once with a pen. A lost GPU can leave it blank
// until the book is opened again.
import browser
import math { tau }
import shading { Rgb, noise, vec2 }
import ../craft/cloth { Row }
import ../craft/sample { Sample, swatch_rows }
import ./colors

// In pixels, and in the proportion that weave.row_height gives the loom.
const end_width = 3
const row_height = 4

// Room at each side for the turns.
const margin = 2 * end_width

pub fn canvas_width(ends: Int) -> Int { ends * end_width + 2 * margin }

pub fn paint(canvas: HTMLCanvasElement, kept: Sample) {
  canvas.width = canvas_width(kept.width)
  canvas.height = swatch_rows * row_height
  pen = canvas.get_context("2d") else return
  rows = kept.swatch()
  for number, row in rows { paint_turn(pen, row, top_of(number)) }
  for number, row in rows {
    line = ImageData(Uint8ClampedArray(pixels(row, number)), kept.width * end_width)
    pen.put_image_data(line, margin, top_of(number))
  }
}

fn top_of(number: Int) -> Int { (swatch_rows - 1 - number) * row_height }

// Half of this is then covered by the two rows that it joins.
fn paint_turn(pen: CanvasRenderingContext2D, row: Row, y: Int) {
  x = margin + (if row.heading == :rightward { row.cells.size * end_width } else { 0 })
  pen.fill_style = colors.css(colors.of_shade(row.turn[1]) * 0.75)
  pen.begin_path()
  pen.ellipse(x, y, margin - 1, row_height, 0, 0, tau)
  pen.fill()
}

// How bright each line of pixels is, down a round thread.
const roundness: [F32; row_height] = [0.9, 1.0, 0.97, 0.8]

// Red, green, blue and opacity, a line at a time.
fn pixels(row: Row, number: Int) -> List<u8> {
  line = row.cells.size * end_width
  var bytes = List.filled(line * row_height * 4, u8(255))
  for end in 0..row.cells.size {
    slub = 0.8 + 0.36 * noise(vec2(F32(end) * 0.045, F32(number) * 3.0))
    weft = (wicked(row, end) * slub).to_srgb()
    for across in 0..end_width {
      // The weft goes over one end and under the next.
      is_under = (end + number) % 2 == 1 and across == 1
      color = if is_under { weft * 0.82 } else { weft }
      for down, light in roundness {
        at = (down * line + end * end_width + across) * 4
        bytes[at] = byte(color.r * light)
        bytes[at + 1] = byte(color.g * light)
        bytes[at + 2] = byte(color.b * light)
      }
    }
  }

  bytes
}

// The dye has crept a little way along the thread, as it has on the loom.
fn wicked(row: Row, end: Int) -> Rgb {
  var sum = shading.black
  for near in [max(end - 1, 0), end, end, min(end + 1, row.cells.size - 1)] {
    sum += colors.of_shade(row.cells[near]).map(shading.sqrt) * 0.25
  }

  sum * sum
}

fn byte(amount: F32) -> u8 { u8((amount * 255.0).to_int_clamped(0, 255)) }
