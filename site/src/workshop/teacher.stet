// The teacher will dye any of her patterns and put it on the loom. While she's demonstrating,
// she goes through them all, dyeing each skein while the one before is woven.
import ../craft/patterns { Pattern }
import ../craft/thread
import ./bench { Bench }
import ./lesson { Lesson }
import ./tour { Tour }
import ./weaver { Weaver }

// She has a tour only while she's demonstrating. `latest` is the last pattern that she began.
pub type Teacher { lesson: Lesson? = none, tour: Tour? = none, latest: Pattern = :stars, seed: u32 }

pub fn Teacher.new(seed: u32) -> Teacher { Teacher { seed } }

pub fn Teacher.is_demonstrating(self) -> Bool { @tour is not none }

pub fn Teacher.caption(self) -> Text? { @lesson?.caption() }

// A pattern that's asked for is tied quickly, and then the loom is left to the student.
pub fn Teacher.make(edit self, pattern: Pattern) {
  @tour = none
  @begin_lesson(pattern, 0.0, 0.8)
}

pub fn Teacher.demonstrate(edit self, at_loom: Weaver) { @begin_round(at_loom, 40, 2.0) }

// She leaves the skein as it is, for the student to go on with.
pub fn Teacher.stand_back(edit self) { (@lesson, @tour) = (none, none) }

pub fn Teacher.step(edit self, edit at_bench: Bench, edit at_loom: Weaver, seconds: F32) {
  // Nothing that she does is saved, or makes her skein the student's.
  claim at_bench.to_save == old at_bench.to_save
  claim old at_bench.owner == :student or at_bench.owner == :teacher

  // Pausing the loom pauses a demonstration, but not a pattern that was asked for.
  if @is_demonstrating() and at_loom.is_paused { return }
  if edit @tour is some(widths) { widths.step(edit at_loom) }
  if edit @lesson is some(current) { current.step(edit at_bench, seconds) }

  is_ready = @lesson?.is_finished() == true and @tour?.is_over(at_loom) != false
  if is_ready and at_bench.unwind(by: :teacher) is some(weft) {
    at_loom.knot_on(weft)
    @lesson = none
    if @is_demonstrating() { @begin_round(at_loom, thread.passes + 16, 20.0) }
  }
}

fn Teacher.begin_round(edit self, at_loom: Weaver, first_rows: Int, delay: F32) {
  @begin_lesson(Pattern.all[(Int(@latest) + 1) % Pattern.all.size], delay, 6.0)
  @tour = Tour(at_loom, first_rows, @seed)
}

fn Teacher.begin_lesson(edit self, pattern: Pattern, delay: F32, tying_seconds: F32) {
  (@latest, @seed) = (pattern, @seed +% 1)
  @lesson = Lesson(pattern, @seed, delay, tying_seconds)
}
