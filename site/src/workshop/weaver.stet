// Works the loom in time: throws the shuttle at some pace, and decides how much to leave in a turn.
import ../craft/cloth { Row, read_back }
import ../craft/easing
import ../craft/loom { Loom, Turn, Width, stretch }
import ../craft/repeats { Figures, Mark, stands_out }
import ../craft/sample { Sample }
import ../craft/thread { Thread }

// Older rows than these are cut off.
pub const rows_kept = 1800

pub table Pace | label: Str | rows_a_second: F32 {
  slow         | "Slow"     | 1.0
  steady       | "Steady"   | 5.0
  fast         | "Fast"     | 24.0
}

// A row belongs to the loom from the moment that it's thrown, and `progress` is how much of the
// newest one has been laid, from 0.0 to 1.0. `standouts` and `marks` are for the thread that's on
// the loom. The two times since are in seconds of weaving.
pub type Weaver {
  pub readonly loom: Loom,
  standouts: List<Figures>,
  pub readonly marks: List<Mark>,
  pub readonly progress: F32 = 0.0,
  pub readonly since_resized: F32 = 60.0,
  pub readonly since_knotted: F32 = 60.0,
  pub pace: Pace = :steady,
  pub is_paused: Bool = false,
  pub eases: Bool = true,
}
  claim @standouts == repeats.find_standouts(@loom.weft)
  claim @marks == repeats.find_marks(@loom.weft, @standouts)

  // Whatever is done at the loom, it changes no row that's been woven, and cuts none off too soon.
  claim every method { @loom.has_rows_of(old @loom) }
  claim every method {
    @loom.cut_count == old @loom.cut_count or @loom.rows.size == 1800
  }

  // Until another thread is knotted on, the cloth gains nothing but this one, in order.
  claim every method except [knot_on] { @loom.goes_on_from(old @loom) }

pub fn Weaver.new(take started: Loom) -> Weaver {
  claim result.loom.has_rows_of(started) and result.loom.goes_on_from(started)

  standouts = repeats.find_standouts(started.weft)
  var weaver = Weaver {
    marks: repeats.find_marks(started.weft, standouts),
    standouts,
    loom: started,
  }

  weaver.throw_shuttle()
  weaver
}

pub fn Weaver.set_width(edit self, width: Width) {
  claim @loom.width == width and @loom.rows == old @loom.rows and @loom.used == old @loom.used

  @loom.set_width(width)
  @since_resized = 0.0
}

// Starts a new thread at the left edge. At the frame's width, its picture comes first.
pub fn Weaver.knot_on(edit self, take weft: Thread, width: Width = thread.frame_width) {
  // The old thread takes the shuttle back to the left, if it's not there, and is then given up.
  spec is_away = old @loom.next_heading() == :leftward
  spec way_back = if is_away { old @loom.next_width() + old @turn_for(@loom) } else { 0 }
  claim read_back(@loom.all_rows())
    == read_back(old @loom.all_rows())
      + stretch(old @loom.weft, old @loom.used, way_back)
      + stretch(weft, 0, @loom.used)
  claim @loom.row_count() == old @loom.row_count() + if is_away { 2 } else { 1 }
  claim @loom.weft == weft and @loom.width == width and @loom.used == width + thread.turn_length
  claim easing.is_in_line(@loom) and (width != thread.frame_width or easing.is_on_picture(@loom))
  claim @loom.has_woven_plainly(1)

  if @loom.next_heading() == :leftward { @throw_shuttle() }
  @standouts = repeats.find_standouts(weft)
  @marks = repeats.find_marks(weft, @standouts)
  @loom.knot_on(weft)
  @set_width(width)
  (@progress, @since_knotted, @is_paused) = (0.0, 0.0, false)
  @throw_shuttle()
}

// The figures for a width that stands out, over the fewest rows at which it does.
pub fn Weaver.standout_at(self, width: Width) -> Figures? {
  claim (result is none) == every rows in 2..=6 by 2 { not stands_out(@loom.weft, width, rows) }

  here = @standouts.filter(found => found.width == width)
  prove every rows in 2..=6 by 2 {
    if stands_out(@loom.weft, width, rows) { here.any(found => found.rows == rows) }
  }

  here.min_by(found => found.rows)
}

// The next rows, as they'll be woven if nothing is changed.
pub fn Weaver.forecast(self, count: Size) -> List<Row> {
  var trial = @loom.twin()
  for _ in 0..count { trial.weave_row(@turn_for(trial)) }
  trial.rows[trial.rows.size - count..]
}

pub fn Weaver.step(edit self, seconds: F32) {
  claim @loom.width == old @loom.width

  // At a tag, with easing on, each row is one fewer to wait for.
  claim if old @is_bringing_into_line() {
    woven = @loom.row_count() - old @loom.row_count()
    easing.rows_left(@loom) <= max(easing.rows_left(old @loom) - woven, 0)
  }

  claim @eases == old @eases
  claim @stays_plain(old @loom)

  // The loom weaves just when it's running, and the last row has been laid.
  spec is_due = old (not @is_paused and @progress + seconds * @pace.rows_a_second >= 1.0)
  claim (@loom.row_count() > old @loom.row_count()) == is_due

  if @is_paused { return }
  @since_resized += seconds
  @since_knotted += seconds
  @progress += seconds * @pace.rows_a_second
  spec reached = @progress
  while @progress >= 1.0 {
    invariant @loom.has_rows_of(old @loom) and @loom.goes_on_from(old @loom)
    invariant if @loom.row_count() == old @loom.row_count() {
      identical(@progress, reached)
    } else {
      reached >= 1.0
    }

    @progress -= 1.0
    @throw_shuttle()
  }
}

fn Weaver.throw_shuttle(edit self) {
  claim identical(self, Weaver { ..old self, loom: @loom })
  claim @loom.row_count() == old @loom.row_count() + 1 and @loom.width == old @loom.width
  claim @loom.used == old @loom.used + old @loom.next_width() + old @turn_for(@loom)
  claim @loom.next_heading() != old @loom.next_heading() and @loom.next_width() == @loom.width
  claim @loom.rows.size == min(old @loom.rows.size + 1, rows_kept)
  claim if old @is_bringing_into_line() {
    easing.rows_left(@loom) <= max(easing.rows_left(old @loom) - 1, 0)
  }

  claim @stays_plain(old @loom)

  spec before = @loom
  @loom.weave_row(@turn_for(@loom))
  @loom.keep_newest(rows_kept)
  proof if old @turn_for(@loom) == easing.next_turn(before)
      and before.next_width() == before.width {
    easing.eased_row_comes_nearer(before, @loom)
  }
}

// Between the marks there's no picture to bring into line, so the thread is left to drift.
fn Weaver.turn_for(self, weaving: Loom) -> Turn {
  is_marked = @marks.any(mark => mark.width == weaving.next_width())
  if @eases and is_marked { easing.next_turn(weaving) } else { thread.turn_length }
}

// A thread that starts in line stays in line, so easing never changes its turns.
spec fn Weaver.stays_plain(self, earlier: Loom) -> Bool {
  every count: Int {
    if easing.rows_left(earlier) == 0 and earlier.has_woven_plainly(count) {
      easing.rows_left(@loom) == 0
        and @loom.has_woven_plainly(count + @loom.all_rows().size - earlier.all_rows().size)
    }
  }
}

spec fn Weaver.is_bringing_into_line(self) -> Bool {
  @eases and @marks.any(mark => mark.width == @loom.width)
}

// Whatever was dyed, and whatever was woven before, choosing 177 with easing on brings the picture
// back within 28 rows, and it then stays. This is only here to be proved, for any number of frames
// of any length in seconds.
pub fn picture_comes_back(take at_loom: Weaver, frames: [F32]) -> Bool {
  require any shade in at_loom.loom.weft.shades { shade != at_loom.loom.weft.shades[0] }
  claim result

  at_loom.eases = true
  at_loom.set_width(177)
  start = at_loom.loom.row_count()
  for seconds in frames {
    invariant at_loom.loom.width == 177 and at_loom.is_bringing_into_line()
    invariant easing.rows_left(at_loom.loom) <= max(start + 28 - at_loom.loom.row_count(), 0)

    at_loom.step(seconds)
  }

  at_loom.loom.row_count() < start + 28 or easing.is_on_picture(at_loom.loom)
}

// A sample's thread gives exactly its swatch, whatever was woven before and whether or not the
// turns are eased. This too is only here to be proved.
pub fn weaves_its_swatch(take at_loom: Weaver, kept: Sample, frames: [F32]) -> ProofOnly<Bool> {
  claim result

  swatch = kept.swatch()
  at_loom.knot_on(kept.weft(), width: kept.width)
  first = at_loom.loom.row_count() - 1
  for seconds in frames {
    invariant at_loom.loom.weft == kept.weft() and at_loom.loom.width == kept.width
    invariant easing.rows_left(at_loom.loom) == 0
    invariant at_loom.loom.has_woven_plainly(at_loom.loom.all_rows().size - first)

    at_loom.step(seconds)
  }

  spec woven = at_loom.loom.all_rows()[first..]
  proof_only(every number in 0..min(woven.size, 96) { woven[number] == swatch[number] })
}
