// The line under the loom, which tells a student what the chosen width does with her thread.
import ../craft/easing
import ../craft/loom { Width }
import ../craft/repeats { Figures, Mark, has_true_figures, stands_out }
import ../craft/thread { frame_width, turn_length }
import ./weaver { Weaver }

pub type Report =
  | no_marks
  | lined_up(Mark)
  | plaid(Mark)
  | easing
  | out_of_line
  | no_tag(Figures)
  | drifting(width: Width, nearest: Width)

pub fn report(at_loom: Weaver) -> Report {
  spec width = at_loom.loom.width
  spec is_gold = any mark in at_loom.marks { mark.width == width and mark.rows == 2 }
  spec is_blue = any mark in at_loom.marks { mark.width == width and mark.rows != 2 }

  // The next row is of this width, and easing would leave its turn alone. easing.stays_in_line
  // shows that the same then goes for all the turns to come.
  spec is_in_line =
    at_loom.loom.next_width() == width and easing.next_turn(at_loom.loom) == turn_length
  claim (result is :lined_up(_)) == (is_gold and is_in_line)
  claim (result is :plaid(_)) == (is_blue and (is_in_line or not at_loom.eases))
  claim (result is :easing) == ((is_gold or is_blue) and not is_in_line and at_loom.eases)
  claim (result is :out_of_line) == (is_gold and not is_in_line and not at_loom.eases)

  // A student is never told that her own picture is back when it isn't.
  claim if width == frame_width and result is :lined_up(_) { easing.is_on_picture(at_loom.loom) }

  // A width with no tag is said to drift, unless it stands out.
  spec weft = at_loom.loom.weft
  spec is_standout = any rows in 2..=6 by 2 { stands_out(weft, width, rows) }
  claim (result is :no_marks) == every shade in weft.shades { shade == weft.shades[0] }
  claim if result is not :no_marks {
    (result is :no_tag(_)) == (is_standout and not is_gold and not is_blue)
  }

  claim if result is not :no_marks {
    (result is :drifting(_, _)) == not (is_gold or is_blue or is_standout)
  }

  // It names the fewest rows at which the width stands out.
  claim if result is :no_tag(figures) {
    figures.rows is 2 | 4 | 6 and every rows in 2..=figures.rows by 2 {
      stands_out(weft, width, rows) == (rows == figures.rows)
    }
  }

  // Whatever figures it gives are true of the thread that's on the loom, at the chosen width.
  claim if result is :lined_up(figures) | :plaid(figures) | :no_tag(figures) {
    figures.width == width and has_true_figures(figures, weft)
  }

  claim if result is :drifting(here, tag) {
    here == width
      and at_loom.marks.any(mark => mark.width == tag)
      and at_loom.marks.all(mark => (mark.width - width).abs() >= (tag - width).abs())
  }

  chosen = at_loom.loom.width
  nearest = at_loom.marks.min_by(mark => (mark.width - chosen).abs()) else return :no_marks
  if nearest.width != chosen {
    if at_loom.standout_at(chosen) is some(figures) { return :no_tag(figures) }
    return :drifting(chosen, nearest.width)
  }

  if not easing.is_in_line(at_loom.loom) {
    if at_loom.eases { return :easing }

    // A plaid has no picture to bring back.
    if nearest.rows == 2 { return :out_of_line }
  }

  if nearest.rows == 2 { :lined_up(nearest) } else { :plaid(nearest) }
}

pub fn Report.text(self) -> Text {
  match self {
    :no_marks => "No repeat stands out in this thread, so the loom has no marks."
    :lined_up(mark) => "Lined up: {describe(mark)}"
    :plaid(mark) => "Plaid: {describe(mark)}"
    :easing => "Easing the turns at the edges, to bring the rows into line."
    :out_of_line => "Out of line: ease the turns to bring the picture back."
    :no_tag(figures) => "No tag here, but {describe(figures)}"
    :drifting(width, nearest) => {
      gap = (width - nearest).abs().with_noun("end", "ends")
      side = if width > nearest { "wider" } else { "narrower" }
      "Drifting: {gap} {side} than the mark at {nearest}."
    }
  }
}

pub fn describe(figures: Figures) -> Text {
  Figures { repeat, rows, .. } = figures
  "{figures.percent()}% of the thread repeats after {repeat} ends, which is {rows} rows."
}
