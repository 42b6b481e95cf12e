// The line under the loom, which tells a student what the chosen width does with her thread.
import ../craft/easing
import ../craft/loom { Width }
import ../craft/repeats { Mark }
import ../craft/thread { frame_width, turn_length }
import ./weaver { Weaver }

pub type Report =
  | no_marks
  | lined_up(Mark)
  | plaid(Mark)
  | easing
  | out_of_line
  | drifting(width: Width, nearest: Width)

pub fn report(at_loom: Weaver) -> Report {
  spec width = at_loom.loom.width
  spec is_gold = any mark in at_loom.marks { mark.width == width and mark.rows == 2 }
  spec is_blue = any mark in at_loom.marks { mark.width == width and mark.rows != 2 }

  // The next row is of this width, and easing would leave its turn alone, as it then would the
  // rest.
  spec is_in_line =
    at_loom.loom.next_width() == width and easing.next_turn(at_loom.loom) == turn_length
  claim (result is :lined_up(_)) == (is_gold and is_in_line)
  claim (result is :plaid(_)) == (is_blue and (is_in_line or not at_loom.eases))
  claim (result is :easing) == ((is_gold or is_blue) and not is_in_line and at_loom.eases)
  claim (result is :out_of_line) == (is_gold and not is_in_line and not at_loom.eases)

  // A student is never told that her own picture is back when it isn't.
  claim if width == frame_width and result is :lined_up(_) { easing.is_on_picture(at_loom.loom) }

  chosen = at_loom.loom.width
  nearest = at_loom.marks.min_by(mark => (mark.width - chosen).abs()) else return :no_marks
  if nearest.width != chosen { return :drifting(chosen, nearest.width) }

  if not easing.is_in_line(at_loom.loom) {
    if at_loom.eases { return :easing }

    // A plaid has no picture to bring back.
    if nearest.rows == 2 { return :out_of_line }
  }

  if nearest.rows == 2 { :lined_up(nearest) } else { :plaid(nearest) }
}

pub fn Report.text(self) -> Text {
  match self {
    :no_marks => "No repeat stands out in this thread, so the loom has no marks."
    :lined_up(mark) => "Lined up: {describe(mark)}"
    :plaid(mark) => "Plaid: {describe(mark)}"
    :easing => "Easing the turns at the edges, to bring the rows into line."
    :out_of_line => "Out of line: ease the turns to bring the picture back."
    :drifting(width, nearest) => {
      gap = (width - nearest).abs().with_noun("end", "ends")
      side = if width > nearest { "wider" } else { "narrower" }
      "Drifting: {gap} {side} than the mark at {nearest}."
    }
  }
}

pub fn describe(mark: Mark) -> Text {
  "{mark.percent()}% of the thread repeats after {mark.repeat} ends, which is {mark.rows} rows."
}
