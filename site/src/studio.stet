// The page's one bench, loom and teacher, and everything that can be done to them. shelf.stet has
// the sample book's state, and unfinished.stet the saved skein's.
import ./craft/dye { Dye }
import ./craft/loom
import ./craft/patterns { Pattern }
import ./craft/sample { Sample }
import ./craft/skein { Skein, Spot }
import ./unfinished
import ./workshop/bench { Bench }
import ./workshop/opening
import ./workshop/teacher { Teacher }
import ./workshop/weaver { Pace }

live saved = unfinished.skein_store(on.recover: reopen_with(value))
pub live is_unsaved = @saved.is_unsaved

pub var at_loom = opening.at_loom()
pub var at_bench = bench_for(@saved.read())
pub var teacher = Teacher(u32.wrap(Random.below(1_000_000)))

pub fn step(seconds: F32) {
  @at_bench.step(seconds)
  @at_loom.step(seconds)
  @teacher.step(edit @at_bench, edit @at_loom, seconds)
}

// ## Opening

// A white skein with no ties is no work to come back to.
fn bench_for(work: Skein) -> Bench {
  if work == Skein() { opening.at_bench() } else { Bench(work) }
}

task open_up { begin_visit() }

// Someone who has asked for less motion finds the workshop at rest.
fn begin_visit() {
  if Window.matches_media("(prefers-reduced-motion: reduce)") {
    @at_loom.is_paused = true
  } else if @at_bench.owner == :teacher {
    @teacher.demonstrate(@at_loom)
  }
}

// After a crash, the visit begins again with the skein that the browser has put back.
fn reopen_with(work: Skein) {
  @at_bench = bench_for(work)
  @teacher.stand_back()
  begin_visit()
}

// ## Asking the teacher

pub fn ask_for(pattern: Pattern) {
  @at_bench.begin_undo_group()
  @teacher.make(pattern)
}

pub fn set_demonstrating(is_wanted: Bool) {
  if not is_wanted { return @teacher.stand_back() }
  @at_loom.is_paused = false
  @at_bench.begin_undo_group()
  @teacher.demonstrate(@at_loom)
}

// ## At the bench

// The teacher stands back as soon as the student touches anything here. The bench then says what's
// to be saved, since it knows whose the skein is.
fn by_student<R>(act: fn(edit Bench) -> R) -> R {
  @teacher.stand_back()
  outcome = act(edit @at_bench)
  if @at_bench.take_to_save() is some(work) { save_skein(work) }
  outcome
}

// app.stet claims that a skein is saved only by this, and only when the bench has given it.
pub fn save_skein(work: Skein) { @saved.save(work) }

// No handler forgets to save a change.
tested claim @at_bench.to_save is none

pub fn begin_stroke() { by_student(it => it.begin_undo_group()) }

pub fn set_ties(spots: [Spot], is_tied: Bool) { by_student(it => it.set_ties(spots, is_tied)) }

pub fn dip(bath: Dye) { by_student(it => it.dip(bath)) }

pub fn cut_ties() { by_student(it => it.cut_ties()) }

pub fn start_afresh() { by_student(it => it.start_afresh()) }

pub fn put_on_frame(kept: Sample) { by_student(it => it.put_on(kept.picture.dyed())) }

pub fn undo() { by_student(it => it.undo()) }

pub fn weave_skein() {
  weft = by_student(it => it.unwind()) else return
  @at_loom.knot_on(weft)
  show_loom()
}

// ## At the loom

pub fn weave_sample(kept: Sample) {
  @teacher.stand_back()
  @at_loom.knot_on(kept.weft(), width: kept.width)
  show_loom()
}

// On a phone, it may have been scrolled out of sight.
fn show_loom() { Window.scroll_into_view("loom") }

// A width beyond the loom's is taken as the nearest that it has.
pub fn set_width(ends: Int) {
  if @teacher.is_demonstrating() { @teacher.stand_back() }
  @at_loom.set_width(ends.clamp(loom.narrowest, loom.widest))
}

pub fn nudge(by: Int) { set_width(@at_loom.loom.width + by) }

// `direction` is 1 for wider and -1 for narrower.
pub fn to_next_mark(direction: Int) {
  beyond = @at_loom.marks.filter(mark => (mark.width - @at_loom.loom.width) * direction > 0)
  if beyond.min_by(mark => mark.width * direction) is some(mark) { set_width(mark.width) }
}

pub fn set_pace(pace: Pace) { @at_loom.pace = pace }

pub fn toggle_pause() { @at_loom.is_paused = not @at_loom.is_paused }

pub fn set_easing(eases: Bool) { @at_loom.eases = eases }
