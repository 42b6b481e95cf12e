// Finds the widths at which a thread's colors line up. One is the frame's own. For the others it
// looks only at the thread, and knows nothing of how the skein was tied.
import ./loom { Width }
import ./thread { Thread, frame_width, length, turn_length }

// The shuttle is back where it started after two rows, so colors can only stack up after an even
// number. Two make a solid picture, and four or six interleave it into checks and plaids.
type Rows = Int where 2 <= it <= 6
const row_counts: [Rows; 3] = [2, 4, 6]

// These keep the marks readable on the loom.
const most_marks = 9
const least_gap = 8

// At this width, `rows` rows use up `repeat` ends of thread. `matches` counts the places in the
// thread whose shade comes again exactly that much further on.
pub data Mark { width: Width, rows: Rows, repeat: Int, matches: Int }

pub fn Mark.percent(self) -> Int { @matches * 100 / length }

// This mark comes from the frame, and all the others are suggestions.
pub fn Mark.is_from_frame(self) -> Bool { @width == frame_width }

spec fn matches_after(weft: Thread, distance: Int) -> Int {
  range_list(0, length).count(at => weft.shades[at] == weft.shades[(at + distance) % length])
}

spec fn has_true_figures(mark: Mark, weft: Thread) -> Bool {
  mark.repeat == mark.rows * (mark.width + turn_length)
    and mark.matches == matches_after(weft, mark.repeat)
}

// A mark's figures are true of the thread, and the colors line up better there than they would one
// end narrower or wider.
spec fn is_measured(mark: Mark, weft: Thread) -> Bool {
  has_true_figures(mark, weft)
    and mark.matches > matches_after(weft, mark.repeat - mark.rows)
    and mark.matches > matches_after(weft, mark.repeat + mark.rows)
}

// The frame's width and the best others for a thread, from the narrowest.
pub fn find_marks(weft: Thread) -> List<Mark> {
  claim every mark in result { has_true_figures(mark, weft) }
  claim every mark in result { mark.width == frame_width or is_measured(mark, weft) }

  // Any picture at all has a gold mark to come back to, and no other that could be taken for it.
  spec has_picture = any shade in weft.shades { shade != weft.shades[0] }
  claim if has_picture {
    result.any(mark => mark.width == frame_width and mark.rows == 2)
  }

  claim if has_picture {
    result.count(mark => (mark.width - frame_width).abs() <= 7) == 1
  }

  claim if not has_picture { result.is_empty() }
  claim result.size <= 9

  if weft.shades.all(shade => shade == weft.shades[0]) { return [] }
  var marks: List<Mark> = [frame_mark(weft)]
  for rows in row_counts {
    for peak in peaks(weft, rows).sorted_by(peak => -peak.matches) {
      is_crowded = marks.any(mark => (mark.width - peak.width).abs() < least_gap)
      if marks.size < most_marks and not is_crowded { marks.push(peak) }
    }
  }

  marks.sorted_by(mark => mark.width)
}

// The picture is at the frame's width even if no repeat peaks there. Feathering can make a thin
// line match better one end away, and a small motif hardly stands out from its ground.
fn frame_mark(weft: Thread) -> Mark {
  repeat = 2 * thread.pass_length
  Mark { width: frame_width, rows: 2, repeat, matches: count_matches(weft, repeat) }
}

// The widths that beat their neighbors, and stand well clear of chance.
fn peaks(weft: Thread, rows: Rows) -> List<Mark> {
  claim every mark in result { is_measured(mark, weft) }

  // One more width is measured at each end, so that every real one has two neighbors.
  first = loom.narrowest - 1
  scores = List.filled_by(loom.widest + 2 - first, k => {
    count_matches(weft, rows * (first + k + turn_length))
  })

  // A thread that's mostly one color matches itself at any distance, so the bar is set a quarter of
  // the way from the average to a perfect score.
  average = scores.sum() / scores.size
  bar = average + (length - average) / 4
  var found = List<Mark>()
  for width in loom.narrowest..=loom.widest {
    k = width - first
    if scores[k] > max(bar, max(scores[k - 1], scores[k + 1])) {
      found.push(Mark { width, rows, repeat: rows * (width + turn_length), matches: scores[k] })
    }
  }

  found
}

fn count_matches(weft: Thread, distance: Int) -> Int {
  require 0 <= distance < length
  claim result == matches_after(weft, distance)

  var count = 0
  for at in 0..length {
    later = if at + distance < length { at + distance } else { at + distance - length }
    if weft.shades[at] == weft.shades[later] { count += 1 }
  }

  count
}
