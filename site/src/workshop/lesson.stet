// The teacher makes a pattern at the bench, with the same ties and dips that a student has.
import ../craft/patterns { Pattern }
import ../craft/recipe { Bath, Picture }
import ../craft/skein
import ./bench { Bench }

// The last skein is left on the frame during `waiting`, to be compared with its cloth.
type Phase = waiting | tying | dipping | cutting | finished

// `baths` are those that are still to come, and `seconds` is how long the phase has lasted.
pub type Lesson {
  pattern: Pattern,
  picture: Picture,
  baths: List<Bath>,
  delay: F32,
  tying_seconds: F32,
  phase: Phase = :waiting,
  seconds: F32 = 0.0,
}

pub fn Lesson.new(pattern: Pattern, seed: u32, delay: F32, tying_seconds: F32) -> Lesson {
  picture = pattern.picture(seed)
  Lesson { pattern, baths: picture.baths(), picture, delay, tying_seconds }
}

pub fn Lesson.is_finished(self) -> Bool { @phase == :finished }

pub fn Lesson.step(edit self, edit at_bench: Bench, seconds: F32) {
  if at_bench.is_dipping() { return }
  @seconds += seconds
  match @phase {
    :waiting => if @seconds >= @delay {
      at_bench.start_afresh(by: :teacher)
      @begin_next_bath()
    }
    :tying => {
      bath = @baths[0]
      @sweep(edit at_bench, spot => @picture.needs_tie(spot, bath))
      if @is_swept() {
        at_bench.dip(bath.color, by: :teacher)
        @begin(:dipping)
      }
    }
    :dipping => if @seconds >= @tying_seconds / 4.0 {
      @baths.remove(0)
      @begin_next_bath()
    }
    :cutting => {
      @sweep(edit at_bench, _ => false)
      if @is_swept() { @begin(:finished) }
    }
    :finished => {}
  }
}

fn Lesson.begin(edit self, phase: Phase) { (@phase, @seconds) = (phase, 0.0) }

fn Lesson.begin_next_bath(edit self) {
  @begin(if @baths.is_empty() { :cutting } else { :tying })
}

// Her hands work up the frame, tying and untying as they go.
fn Lesson.sweep(self, edit at_bench: Bench, is_tied: fn(skein.Spot) -> Bool) {
  reached = (@seconds / @tying_seconds * F32(skein.spot_count)).to_int_clamped(0, skein.spot_count)
  spots: List<skein.Spot> = List.filled_by(reached, spot => spot)
  at_bench.set_ties(spots.filter(spot => is_tied(spot)), true, by: :teacher)
  at_bench.set_ties(spots.filter(spot => not is_tied(spot)), false, by: :teacher)
}

// She pauses at the top, so that the finished ties can be seen.
fn Lesson.is_swept(self) -> Bool { @seconds >= @tying_seconds + 0.4 }

pub fn Lesson.caption(self) -> Text {
  title = @pattern.label
  match @phase {
    :waiting => "The teacher is at work. Take over whenever you like."
    :tying if @baths[0].depth > 1 => "{title}: tying off what's dark enough already."
    :tying => "{title}: tying off all that should take no {@baths[0].color.name}."
    :dipping => "{title}: into the {@baths[0].color.name}."
    :cutting => "{title}: cutting the ties."
    :finished => "{title}: ready for the loom."
  }
}
