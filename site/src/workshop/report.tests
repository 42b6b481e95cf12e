import ../craft/loom { Loom }
import ../craft/patterns { Pattern }
import ../craft/skein { Skein }
import ../craft/skein_helpers { thread_of }
import ../craft/thread { Thread }
import ./brush { Brush }
import ./weaving_helpers {
  Design, Detours, is_picture, tiled_slant, upright_bands, wander, weave_rows, weaver_of,
}

const easing_report = "Easing the turns at the edges, to bring the rows into line."
const out_of_line = "Out of line: ease the turns to bring the picture back."

fn line(at_loom: Weaver) -> Text { report(at_loom).text() }

expect line(Weaver(Loom(Thread.unwind(Skein()))))
  == "No repeat stands out in this thread, so the loom has no marks."

// Chooses 177, and compares the report with the rows to come, until any easing must be over.
fn expect_true_reports(take at_loom: Weaver, eases: Bool) {
  weft = copy at_loom.loom.weft
  at_loom.eases = eases
  at_loom.set_width(177)
  for rows in [0, 1, 1, 9, 18] {
    weave_rows(edit at_loom, rows)
    if weft.shades.all(shade => shade == weft.shades[0]) {
      expect line(at_loom).starts_with("No repeat stands out")
    } else if is_picture(at_loom.forecast(thread.passes), weft) {
      expect line(at_loom).starts_with("Lined up: ")
    } else {
      expect line(at_loom) == if eases { easing_report } else { out_of_line }
    }
  }
}

test "at 177, the loom says that it's lined up just when the rows to come are the frame's" (
  design: Design,
  detours: Detours,
  eases: Bool,
) {
  set_time_limit(8m)
  var at_loom = Weaver(Loom(design.weft()))
  wander(edit at_loom, detours)
  expect_true_reports(at_loom, eases)
}

// Four rows at 87 take just as much thread as two at 177, so they come back into line by
// themselves.
test "the report is true after each row of a drift that ends in line" (eases: Bool) {
  set_time_limit(8m)
  var at_loom = weaver_of(:stars)
  at_loom.set_width(87)
  for _ in 0..6 {
    weave_rows(edit at_loom, 1)
    expect_true_reports(at_loom, eases)
  }
}

// The stars after two rows at 177, with the shuttle on the left.
fn new_stars(eases: Bool) -> Weaver {
  var at_loom = weaver_of(:stars)
  weave_rows(edit at_loom, 1)
  at_loom.eases = eases
  at_loom
}

// Weaves some rows at one width, and then chooses another.
fn stray(edit at_loom: Weaver, rows: Int, at: Width, then: Width) {
  at_loom.set_width(at)
  weave_rows(edit at_loom, rows)
  at_loom.set_width(then)
}

// Expects the loom to say that it's easing until it has woven just this many rows.
fn expect_easing_for(edit at_loom: Weaver, rows: Int) {
  for _ in 0..rows {
    expect line(at_loom) == easing_report
    weave_rows(edit at_loom, 1)
  }
}

const lined_up_at_132 = "Lined up: 75% of the thread repeats after 270 ends, which is 2 rows."
const plaid_at_117 = "Plaid: 57% of the thread repeats after 720 ends, which is 6 rows."

test "without easing, the stars are out of line at 132 after a drift, until it's switched on" {
  var at_loom = new_stars(false)
  at_loom.set_width(132)
  expect line(at_loom) == lined_up_at_132
  stray(edit at_loom, 12, 133, 132)
  expect line(at_loom) == out_of_line
  weave_rows(edit at_loom, 40)
  expect line(at_loom) == out_of_line
  at_loom.eases = true
  expect_easing_for(edit at_loom, 6)
  expect line(at_loom) == lined_up_at_132
}

test "easing is reported at once, though the shuttle has a row of 133 still to weave" {
  var at_loom = new_stars(true)
  stray(edit at_loom, 11, 133, 132)
  expect at_loom.loom.next_width() == 133
  expect_easing_for(edit at_loom, 7)
  expect line(at_loom) == lined_up_at_132
}

test "a drift that has come round by itself is lined up at once" {
  var at_loom = new_stars(false)
  stray(edit at_loom, 90, 133, 132)
  expect line(at_loom) == lined_up_at_132
}

test "a blue tag is a plaid without easing, and again once it has been eased" {
  var at_loom = new_stars(false)
  stray(edit at_loom, 12, 178, 117)
  expect line(at_loom) == plaid_at_117
  at_loom.eases = true
  expect_easing_for(edit at_loom, 6)
  expect line(at_loom) == plaid_at_117
}

// Weaves ahead with easing on, for longer than it can take, and looks at the rows.
fn would_be_left_alone(take at_loom: Weaver) -> Bool {
  at_loom.eases = true
  at_loom.forecast(30).all(row => row.cells.size == at_loom.loom.width and row.turn.size == 3)
}

// Chooses each tag in turn, and compares the line with the rows to come, until easing must be over.
fn expect_true_at_tags(wandered: Weaver, eases: Bool) {
  for mark in wandered.marks {
    var at_loom = copy wandered
    at_loom.eases = eases
    at_loom.set_width(mark.width)
    settled = "{if mark.rows == 2 { "Lined up" } else { "Plaid" }}: {describe(mark)}"
    astray = if eases { easing_report } else if mark.rows == 2 { out_of_line } else { settled }
    for rows in [0, 1, 1, 9, 17] {
      weave_rows(edit at_loom, rows)
      expect line(at_loom) == if would_be_left_alone(at_loom) { settled } else { astray }
    }
  }
}

test "at every tag, the line is true of the rows to come, whatever was dyed and woven" (
  design: Design,
  detours: Detours,
  eases: Bool,
) {
  set_time_limit(8m)
  var at_loom = Weaver(Loom(design.weft()))
  wander(edit at_loom, detours)
  expect_true_at_tags(at_loom, eases)
}

fn line_at(edit at_loom: Weaver, width: Width) -> Text {
  at_loom.set_width(width)
  line(at_loom)
}

test "the lozenges stand out at 192, which has no tag and isn't eased" (eases: Bool) {
  var at_loom = weaver_of(:lozenges)
  at_loom.eases = eases
  expect line_at(edit at_loom, 191) == "Drifting: 14 ends wider than the mark at 177."
  weave_rows(edit at_loom, 12)
  for _ in 0..30 {
    expect line_at(edit at_loom, 192)
      == "No tag here, but 51% of the thread repeats after 780 ends, which is 4 rows."
    weave_rows(edit at_loom, 1)
  }

  expect at_loom.loom.rows.all(row => row.turn.size == 3)
}

test "the lozenges stand out at 107, and the fish that follow them don't" {
  var at_loom = weaver_of(:lozenges)
  expect line_at(edit at_loom, 107)
    == "No tag here, but 57% of the thread repeats after 660 ends, which is 6 rows."
  expect line_at(edit at_loom, 106) == "Drifting: 4 ends wider than the mark at 102."
  at_loom.knot_on(thread_of(:fish))
  expect line_at(edit at_loom, 107) == "Drifting: 10 ends narrower than the mark at 117."
}

test "a width that stands out has its figures three ends from a tag, and one end from it" {
  var at_loom = Weaver(Loom(tiled_slant()))
  expect line_at(edit at_loom, 106)
    == "No tag here, but 89% of the thread repeats after 436 ends, which is 4 rows."
  expect line_at(edit at_loom, 110)
    == "No tag here, but 85% of the thread repeats after 678 ends, which is 6 rows."
  expect line_at(edit at_loom, 130) == "Drifting: 2 ends narrower than the mark at 132."
}

fn line_once_eased(edit at_loom: Weaver, width: Width) -> Text {
  at_loom.set_width(width)
  weave_rows(edit at_loom, 30)
  line(at_loom)
}

test "four upright bands drift at 155, where they're scattered" {
  var at_loom = Weaver(Loom(upright_bands(Brush { fold: :unfolded }, [4, 19, 34, 49])))
  expect line_once_eased(edit at_loom, 155) == "Drifting: 22 ends narrower than the mark at 177."
}

test "tiled bands are a plaid at 207, where they're upright, and drift at 208" {
  var at_loom = Weaver(Loom(upright_bands(Brush { fold: :tiles }, [6, 15])))
  expect line_once_eased(edit at_loom, 207)
    == "Plaid: 96% of the thread repeats after 1260 ends, which is 6 rows."
  expect line_once_eased(edit at_loom, 208) == "Drifting: 1 end wider than the mark at 207."
}

test "a width that stands out isn't said to drift, even two ends from a tag" {
  var at_loom =
    Weaver(Loom(upright_bands(Brush { is_broad: false, fold: :small_tiles }, [0, 4, 8])))
  expect line_once_eased(edit at_loom, 89)
    == "No tag here, but 87% of the thread repeats after 552 ends, which is 6 rows."
}

test "the stars drift at 109" {
  var at_loom = new_stars(true)
  expect line_once_eased(edit at_loom, 109) == "Drifting: 7 ends wider than the mark at 102."
}

fn count_alike(weft: Thread, distance: Int) -> Int {
  var count = 0
  for at, shade in weft.shades {
    if shade == weft.shades[(at + distance) % weft.shades.size] { count += 1 }
  }

  count
}

// What the loom should say of each width that stands out, worked out from README.md's words alone.
fn standout_lines(weft: Thread) -> Map<Int, Text> {
  size = weft.shades.size
  var lines = Map<Int, Text>()
  for rows in [2, 4, 6] {
    var counts = Map<Int, Int>()
    for width in 86..=238 { counts[width] = count_alike(weft, rows * (width + 3)) }
    average = counts.values().sum() / counts.size
    for width in 87..=237 {
      (here, repeat) = (counts[width], rows * (width + 3))
      if lines.has(width) or here <= counts[width - 1] or here <= counts[width + 1] { continue }
      var common = 360
      while 360 % common != 0 or repeat % common != 0 { common -= 1 }
      distances = [repeat] + List.filled_by(360 / common - 1, k => (k + 1) * common)
      if distances.all(distance => 4 * (count_alike(weft, distance) - average) > size - average) {
        lines[width] = "No tag here, but {here * 100 / size}% of the thread repeats after "
          + "{repeat} ends, which is {rows} rows."
      }
    }
  }

  lines
}

// Slides across the whole loom, and checks the line at each width that has no tag.
fn expect_true_between_tags(take at_loom: Weaver) {
  standouts = standout_lines(at_loom.loom.weft)
  tags = at_loom.marks.map(mark => Int(mark.width))

  // A wrong tag would otherwise let its width off.
  expect tags.all(tag => tag == 177 or standouts.has(tag))
  for width in 87..=237 {
    if tags.has(width) { continue }
    said = line_at(edit at_loom, width)
    if tags.min_by(tag => (tag - width).abs()) is some(tag) {
      gap = (tag - width).abs()
      if standouts.get(width) is some(figures) {
        expect said == figures
      } else {
        expect said.starts_with("Drifting: {gap} end") and said.ends_with(" the mark at {tag}.")
      }
    } else {
      expect said == "No repeat stands out in this thread, so the loom has no marks."
    }
  }
}

test "between the tags, the line is true of any design that follows the stars on to the loom" (
  design: Design,
  detours: Detours,
) {
  set_time_limit(8m)
  var at_loom = new_stars(true)
  at_loom.knot_on(design.weft())
  wander(edit at_loom, detours)
  expect_true_between_tags(at_loom)
}

test "between the tags, the line is true of each of the teacher's patterns" {
  set_time_limit(8m)
  for pattern in Pattern.all { expect_true_between_tags(weaver_of(pattern)) }
}
