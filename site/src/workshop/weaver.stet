// Works the loom in time: throws the shuttle at some pace, and decides how much to leave in a turn.
import ../craft/cloth { Row }
import ../craft/easing
import ../craft/loom { Loom, Turn, Width }
import ../craft/repeats { Mark }
import ../craft/thread { Thread }

// Older rows than these are cut off.
pub const rows_kept = 1800

pub table Pace | label: Str | rows_a_second: F32 {
  slow         | "Slow"     | 1.0
  steady       | "Steady"   | 5.0
  fast         | "Fast"     | 24.0
}

// A row belongs to the loom from the moment that it's thrown, and `progress` is how much of the
// newest one has been laid, from 0.0 to 1.0. `marks` are for the thread that's on the loom.
// The two times since are in seconds of weaving.
pub type Weaver {
  pub readonly loom: Loom,
  pub readonly marks: List<Mark>,
  pub readonly progress: F32 = 0.0,
  pub readonly since_resized: F32 = 60.0,
  pub readonly since_knotted: F32 = 60.0,
  pub pace: Pace = :steady,
  pub is_paused: Bool = false,
  pub eases: Bool = true,
}

pub fn Weaver.new(take started: Loom) -> Weaver {
  var weaver = Weaver { marks: repeats.find_marks(started.weft), loom: started }
  weaver.throw_shuttle()
  weaver
}

pub fn Weaver.set_width(edit self, width: Width) {
  @loom.set_width(width)
  @since_resized = 0.0
}

// Starts a new thread at the left edge and at the frame's width, so that its picture comes first.
pub fn Weaver.knot_on(edit self, take weft: Thread) {
  if @loom.next_heading() == :leftward { @throw_shuttle() }
  @marks = repeats.find_marks(weft)
  @loom.knot_on(weft)
  @set_width(thread.frame_width)
  (@progress, @since_knotted, @is_paused) = (0.0, 0.0, false)
  @throw_shuttle()
}

// The next rows, as they'll be woven if nothing is changed.
pub fn Weaver.forecast(self, count: Size) -> List<Row> {
  var trial = @loom.twin()
  for _ in 0..count { trial.weave_row(@turn_for(trial)) }
  trial.rows[trial.rows.size - count..]
}

pub fn Weaver.step(edit self, seconds: F32) {
  if @is_paused { return }
  @since_resized += seconds
  @since_knotted += seconds
  @progress += seconds * @pace.rows_a_second
  while @progress >= 1.0 {
    @progress -= 1.0
    @throw_shuttle()
  }
}

pub fn Weaver.is_easing(self) -> Bool { @turn_for(@loom) != thread.turn_length }

fn Weaver.throw_shuttle(edit self) {
  @loom.weave_row(@turn_for(@loom))
  @loom.keep_newest(rows_kept)
}

// Between the marks there's no picture to bring into line, so the thread is left to drift.
fn Weaver.turn_for(self, weaving: Loom) -> Turn {
  is_marked = @marks.any(mark => mark.width == weaving.next_width())
  if @eases and is_marked { easing.next_turn(weaving) } else { thread.turn_length }
}
