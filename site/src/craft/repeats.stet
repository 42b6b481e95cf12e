// Finds the widths at which a thread's colors line up. One is the frame's own. For the others it
// looks only at the thread, and knows nothing of how the skein was tied.
import ./loom { Width }
import ./thread { Thread, frame_width, length, turn_length }

// The shuttle is back where it started after two rows, so colors can only stack up after an even
// number. Two make a solid picture, and four or six interleave it into checks and plaids.
type Rows = Int where 2 <= it <= 6

// These keep the marks readable on the loom.
const most_marks = 9
const least_gap = 8

// The thread in two passes of the frame, there and back.
const round_trip = 2 * thread.pass_length

// At this width, `rows` rows use up `repeat` ends of thread. `matches` counts the places in the
// thread whose shade comes again exactly that much further on.
pub data Figures { width: Width, rows: Rows, repeat: Int, matches: Int }

// The figures of a width that has a tag on the loom.
pub type Mark = Figures

pub fn Figures.percent(self) -> Int { @matches * 100 / length }

// The mark at this width comes from the frame, and all the others are suggestions.
pub fn Figures.is_from_frame(self) -> Bool { @width == frame_width }

spec fn matches_after(weft: Thread, distance: Int) -> Int {
  opaque

  claim 0 <= result <= length

  range_list(0, length)
    .count(at => weft.shades[at] == weft.shades[(at + distance).floor_mod(length)])
}

pub spec fn has_true_figures(figures: Figures, weft: Thread) -> Bool {
  figures.repeat == figures.rows * (figures.width + turn_length)
    and figures.matches == matches_after(weft, figures.repeat)
}

spec fn matches_at(weft: Thread, width: Int, rows: Int) -> Int {
  matches_after(weft, rows * (width + turn_length))
}

// How well the thread matches by chance: the average over the loom's widths, and one more each way.
spec fn chance(weft: Thread, rows: Int) -> Int {
  opaque
  range_list(86, 239).sum(width => matches_at(weft, width, rows)) / 153
}

// The thread matches itself this far on, by over a quarter of the way from chance to perfectly.
spec fn clears_bar(weft: Thread, distance: Int, rows: Int) -> Bool {
  4 * (matches_after(weft, distance) - chance(weft, rows)) > length - chance(weft, rows)
}

// The colors line up better here than on either side, and clear the bar. So they do at every
// multiple, below 360, of the largest number that divides both 360 and this width's repeat.
pub spec fn stands_out(weft: Thread, width: Int, rows: Int) -> Bool {
  opaque
  (here, repeat) = (matches_at(weft, width, rows), rows * (width + turn_length))
  here > matches_at(weft, width - 1, rows)
    and here > matches_at(weft, width + 1, rows)
    and clears_bar(weft, repeat, rows)
    and every shift in 1..360 {
      shift % repeat.gcd(360) != 0 or clears_bar(weft, shift, rows)
    }
}

// The frame's mark comes first, then those of fewer rows, and then those that match better.
spec fn is_as_good(mark: Mark, rows: Int, matches: Int) -> Bool {
  mark.width == frame_width or mark.rows < rows or (mark.rows == rows and mark.matches >= matches)
}

// A width has a mark, unless there's one as good within 7 ends of it, or nine as good in all.
spec fn has_its_due(marks: [Mark], width: Int, rows: Int, matches: Int) -> Bool {
  marks.any(mark => (mark.width - width).abs() <= 7 and is_as_good(mark, rows, matches))
    or (marks.size == 9 and marks.all(mark => is_as_good(mark, rows, matches)))
}

// Each mark is at least 8 ends wider than those before it.
pub spec fn keep_apart(marks: [Mark]) -> Bool {
  every later in 0..marks.size {
    every earlier in 0..later { marks[earlier].width + 8 <= marks[later].width }
  }
}

// A standout is a width that stands out, whether or not there's room to mark it. One that does so
// over two, four and six rows is here three times. This is slow, so it's done once for each thread.
pub fn find_standouts(weft: Thread) -> List<Figures> {
  claim every found in result {
    has_true_figures(found, weft)
      and found.rows is 2 | 4 | 6
      and stands_out(weft, found.width, found.rows)
  }

  claim every rows in 2..=6 by 2 {
    every width in 87..=237 {
      if stands_out(weft, width, rows) {
        result.any(found => found.width == width and found.rows == rows)
      }
    }
  }

  claim never panics
  claim terminates

  if is_one_shade(weft) { return [] }

  // A repeat is an even number of rows, so it's an even length, and so is the round trip. The
  // largest number that divides both is then even, and stays_upright asks for no odd distance.
  nearby: List<Matches> = List.filled_by(round_trip / 2, half => count_matches(weft, 2 * half))
  scan_widths(weft, 2, nearby) + scan_widths(weft, 4, nearby) + scan_widths(weft, 6, nearby)
}

fn is_one_shade(weft: Thread) -> Bool { weft.shades.all(shade => shade == weft.shades[0]) }

// The frame's width and the best of those that stand out, from the narrowest.
pub fn find_marks(weft: Thread, standouts: [Figures]) -> List<Mark> {
  proved require standouts == find_standouts(weft)
  claim every mark in result { has_true_figures(mark, weft) }

  // Only a width that stands out is suggested, and none is passed over for a worse one.
  claim every mark in result {
    mark.width == frame_width
      or (mark.rows is 2 | 4 | 6 and stands_out(weft, mark.width, mark.rows))
  }

  claim every rows in 2..=6 by 2 {
    every width in 87..=237 {
      if stands_out(weft, width, rows) {
        has_its_due(result, width, rows, matches_at(weft, width, rows))
      }
    }
  }

  // No two marks are within 7 ends of each other.
  claim keep_apart(result)

  // Any picture at all has a gold mark to come back to, and no other that could be taken for it.
  spec has_picture = any shade in weft.shades { shade != weft.shades[0] }
  claim if has_picture {
    result.any(mark => mark.width == frame_width and mark.rows == 2)
  }

  claim if has_picture {
    result.count(mark => (mark.width - frame_width).abs() <= 7) == 1
  }

  claim if not has_picture { result.is_empty() }
  claim result.size <= 9
  claim never panics
  claim terminates

  if is_one_shade(weft) { return [] }
  choose(frame_mark(weft), standouts)
}

// Even in a thread that's mostly one color, the bar never hides a repeat that's exact at every
// distance that's measured.
pub proof fn exact_repeat_stands_out(weft: Thread, width: Width, rows: Rows) {
  require matches_at(weft, width, rows) == length
  require matches_at(weft, width - 1, rows) < length and matches_at(weft, width + 1, rows) < length
  require every shift in 1..360 {
    shift % (rows * (width + turn_length)).gcd(360) != 0 or matches_after(weft, shift) == length
  }

  claim stands_out(weft, width, rows)

  // The narrower neighbor falls short and no width can make up for it, so chance is under perfect.
  spec scores = range_list(86, 239).map(other => matches_at(weft, other, rows))
  spec (before, after) = (scores[..width - 87], scores[width - 86..])
  prove before.sum() <= before.size * length and after.sum() <= after.size * length
}

// The frame's mark, and as many of the best standouts as there's room for.
fn choose(frame: Mark, standouts: [Figures]) -> List<Mark> {
  proved require frame.width == frame_width
  claim result.has(frame) and result.size <= 9 and keep_apart(result)
  claim result.count(mark => (mark.width - frame_width).abs() <= 7) == 1
  claim every mark in result { mark == frame or standouts.has(mark) }
  claim every standout in standouts {
    has_its_due(result, standout.width, standout.rows, standout.matches)
  }

  best_first = standouts.sorted_by(standout => (standout.rows, -standout.matches))
  var marks: List<Mark> = [frame]
  for at, standout in best_first {
    invariant 1 <= marks.size <= 9 and marks[0] == frame
    invariant every i in 0..marks.size {
      every j in 0..marks.size { i == j or (marks[i].width - marks[j].width).abs() >= 8 }
    }

    invariant every later in best_first[at..] {
      marks.all(mark => is_as_good(mark, later.rows, later.matches))
    }

    invariant every done in best_first[..at] {
      has_its_due(marks, done.width, done.rows, done.matches)
    }

    is_crowded = marks.any(mark => (mark.width - standout.width).abs() < least_gap)
    if marks.size < most_marks and not is_crowded { marks.push(standout) }
  }

  marks.sorted_by(mark => mark.width)
}

// The picture is at the frame's width even if that doesn't stand out. Feathering can make a thin
// line match better one end away, and a small motif hardly differs from its ground.
fn frame_mark(weft: Thread) -> Mark {
  Mark { width: frame_width, rows: 2, repeat: round_trip, matches: count_matches(weft, round_trip) }
}

// The widths that stand out over this many rows. `nearby` has the count of matches at each even
// distance within a round trip.
fn scan_widths(weft: Thread, rows: Rows, nearby: [Matches]) -> List<Figures> {
  proved require rows is 2 | 4 | 6 and nearby.size == 180
  proved require every half, count in nearby { count == matches_after(weft, 2 * half) }
  claim every found in result { has_true_figures(found, weft) }
  claim every found in result { found.rows == rows and stands_out(weft, found.width, rows) }
  claim every width in 87..=237 {
    if stands_out(weft, width, rows) { result.any(found => found.width == width) }
  }

  // One more width is measured at each end, so that every real one has two neighbors.
  first = loom.narrowest - 1
  scores: List<Matches> = List.filled_by(loom.widest + 2 - first, k => {
    count_matches(weft, rows * (first + k + turn_length))
  })

  // A thread that's mostly one color matches itself at any distance, so the bar is set a quarter of
  // the way from the average to a perfect score.
  average = scores.sum() / scores.size
  prove every k in 0..153 { scores[k] == matches_at(weft, 86 + k, rows) }
  prove average == chance(weft, rows)  // This is what the claims call chance.
  bar = average + (length - average) / 4
  var standouts = List<Figures>()
  for width in loom.narrowest..loom.widest + 1 {
    (k, repeat) = (width - first, rows * (width + turn_length))
    beats_neighbors_and_bar = scores[k] > max(bar, max(scores[k - 1], scores[k + 1]))
    is_standout = beats_neighbors_and_bar and stays_upright(repeat, nearby, bar)
    prove stands_out(weft, width, rows) == is_standout
    if is_standout {
      standouts.push(Figures { width, rows, repeat, matches: scores[k] })
    }
  }

  standouts
}

// A row may be much like the one a repeat before it, and the cloth still slant. Further down, the
// repeats start at every multiple of `common` along the round trip, so the thread has to match
// itself at all of those.
fn stays_upright(repeat: Size, nearby: [Matches], bar: Int) -> Bool {
  proved require repeat % 2 == 0 and nearby.size == 180
  claim result == every shift in 1..360 {
    shift % repeat.gcd(360) != 0 or (shift % 2 == 0 and nearby[shift / 2] > bar)
  }

  common = repeat.gcd(round_trip)
  for shift in common..round_trip by common {
    if nearby[shift / 2] <= bar { return false }
  }

  true
}

type Matches = Int where 0 <= it <= length

fn count_matches(weft: Thread, distance: Int) -> Matches {
  require 0 <= distance < length
  claim result == matches_after(weft, distance)

  var count = 0
  for at in 0..length {
    later = if at + distance < length { at + distance } else { at + distance - length }
    if weft.shades[at] == weft.shades[later] { count += 1 }
  }

  count
}
