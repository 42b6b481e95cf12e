// The line under the loom, which tells a student what the chosen width does with her thread.
import ../craft/easing
import ../craft/loom { Width }
import ../craft/repeats { Mark }
import ./weaver { Weaver }

pub type Report =
  | no_marks
  | lined_up(Mark)
  | plaid(Mark)
  | easing
  | out_of_line
  | drifting(width: Width, nearest: Width)

pub fn report(at_loom: Weaver) -> Report {
  chosen = at_loom.loom.width
  nearest = at_loom.marks.min_by(mark => (mark.width - chosen).abs()) else return :no_marks
  if nearest.width != chosen { return :drifting(chosen, nearest.width) }

  is_astray = nearest.is_from_frame() and not easing.is_on_picture(at_loom.loom)
  if is_astray and not at_loom.eases { return :out_of_line }
  if is_astray or at_loom.is_easing() { return :easing }
  if nearest.rows == 2 { :lined_up(nearest) } else { :plaid(nearest) }
}

pub fn Report.text(self) -> Text {
  match self {
    :no_marks => "No repeat stands out in this thread, so the loom has no marks."
    :lined_up(mark) => "Lined up: {describe(mark)}"
    :plaid(mark) => "Plaid: {describe(mark)}"
    :easing => "Easing the turns at the edges, to bring the rows into line."
    :out_of_line => "Out of line: ease the turns to bring the picture back."
    :drifting(width, nearest) => {
      gap = (width - nearest).abs().with_noun("end", "ends")
      side = if width > nearest { "wider" } else { "narrower" }
      "Drifting: {gap} {side} than the mark at {nearest}."
    }
  }
}

pub fn describe(mark: Mark) -> Text {
  "{mark.percent()}% of the thread repeats after {mark.repeat} ends, which is {mark.rows} rows."
}
