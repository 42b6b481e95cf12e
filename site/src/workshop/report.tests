import ../craft/loom { Loom }
import ../craft/patterns { Pattern }
import ../craft/skein { Skein }
import ../craft/thread { Thread }
import ./student { Design, Detours, is_picture, wander, weave_rows }

const easing_report = "Easing the turns at the edges, to bring the rows into line."
const out_of_line = "Out of line: ease the turns to bring the picture back."

fn line(at_loom: Weaver) -> Text { report(at_loom).text() }

expect line(Weaver(Loom(Thread.unwind(Skein()))))
  == "No repeat stands out in this thread, so the loom has no marks."

// Chooses 177, and compares the report with the rows to come, until any easing must be over.
fn expect_true_reports(take at_loom: Weaver, eases: Bool) {
  weft = copy at_loom.loom.weft
  at_loom.eases = eases
  at_loom.set_width(177)
  for rows in [0, 1, 1, 9, 18] {
    weave_rows(edit at_loom, rows)
    if weft.shades.all(shade => shade == weft.shades[0]) {
      expect line(at_loom).starts_with("No repeat stands out")
    } else if is_picture(at_loom.forecast(thread.passes), weft) {
      expect line(at_loom).starts_with("Lined up: ")
    } else {
      expect line(at_loom) == if eases { easing_report } else { out_of_line }
    }
  }
}

test "at 177, the loom says that it's lined up just when the rows to come are the frame's" (
  design: Design,
  detours: Detours,
  eases: Bool,
) {
  set_time_limit(8m)
  var at_loom = Weaver(Loom(design.weft()))
  wander(edit at_loom, detours)
  expect_true_reports(at_loom, eases)
}

// Four rows at 87 take just as much thread as two at 177, so they come back into line by
// themselves.
test "the report is true after each row of a drift that ends in line" (eases: Bool) {
  set_time_limit(8m)
  var at_loom = Weaver(Loom(Thread.unwind(Pattern.stars.picture(0).dyed())))
  at_loom.set_width(87)
  for _ in 0..6 {
    weave_rows(edit at_loom, 1)
    expect_true_reports(at_loom, eases)
  }
}
