// The teacher, who will dye any pattern in the book and put it on the loom.
import ../craft/patterns { Pattern }
import ./bench { Bench }
import ./lesson { Lesson }
import ./weaver { Weaver }

pub type Teacher { lesson: Lesson? = none }

pub fn Teacher.new() -> Teacher { Teacher {} }

pub fn Teacher.caption(self) -> Text? { @lesson?.caption() }

pub fn Teacher.make(edit self, pattern: Pattern, seed: u32) {
  @lesson = Lesson(pattern, seed, 0.0, 0.8)
}

// She leaves the skein as it is, for the student to go on with.
pub fn Teacher.stand_back(edit self) { @lesson = none }

pub fn Teacher.step(edit self, edit at_bench: Bench, edit at_loom: Weaver, seconds: F32) {
  if edit @lesson is some(current) {
    current.step(edit at_bench, seconds)
    if current.is_finished() and at_bench.unwind() is some(weft) {
      at_loom.knot_on(weft)
      @lesson = none
    }
  }
}
