// A whole tying plan as one picture on white, for printing.
import browser
import ../craft/plan { Step }
import ./chart

// In pixels. Each step has two lines of words above its chart.
const margin = 48
const line_height = 40
const step_width = chart.width + margin
const step_height = 2 * line_height + chart.height + margin

const plain_font = "28px sans-serif"
const bold_font = "bold 32px sans-serif"

pub fn paint(canvas: HTMLCanvasElement, title: Str, summary: Str, steps: [Step]) {
  pen = canvas.get_context("2d") else panic("a new canvas always has a pen")

  // Even twelve steps then have about the shape of a sheet of paper.
  across = if steps.size > 6 { 3 } else { 2 }
  width = margin + across * step_width
  heading = wrap(pen, title, bold_font, width - 2 * margin)
    + wrap(pen, summary, plain_font, width - 2 * margin)
  top = 2 * margin + heading.size * line_height
  canvas.width = width
  canvas.height = top + steps.size.ceil_div(across) * step_height

  pen.fill_style = "white"
  pen.fill_rect(0, 0, canvas.width, canvas.height)
  write(pen, heading, margin, margin)
  for at, step in steps {
    (x, y) = (margin + at % across * step_width, top + at / across * step_height)
    name = Line { text: step.heading(at + 1), font: bold_font }
    write(pen, [name, Line { text: step.instruction(), font: plain_font }], x, y)
    pen.save()
    pen.translate(x, y + 2 * line_height)
    chart.paint(pen, step.chart)
    pen.restore()
  }
}

data Line { text: Text, font: Text }

fn write(pen: CanvasRenderingContext2D, lines: [Line], x: Int, y: Int) {
  pen.fill_style = chart.ink
  pen.text_baseline = :top
  for at, line in lines {
    pen.font = line.font
    pen.fill_text(line.text, x, y + at * line_height)
  }
}

// It breaks at a space if it can, and otherwise inside a word.
fn wrap(pen: CanvasRenderingContext2D, text: Str, font: Str, room: Int) -> List<Line> {
  pen.font = font
  var lines = List<Line>(), line = ""
  for letter in text.chars {
    if pen.measure_text("{line}{letter}").width > F64(room) {
      (full, begun) = line.cut_last(' ')
      lines.push(Line { text: full, font })
      line = copy (begun else "")
    }

    line.push_char(letter)
  }

  lines + [Line { text: line, font }]
}
