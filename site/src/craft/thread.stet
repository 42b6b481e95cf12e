// The dyed skein, unwound into one long thread. A warp thread is called an end, and every length is
// measured in ends, as the number of warp threads that it would cross.
import ./dye { Dye, Shade }
import ./skein { Column, Skein, Spot }

pub const ends_per_column = 3
pub const passes_per_bundle = 3

// A pass is the way across the tying frame, and then the turn round its post.
pub const turn_length = 3
pub const frame_width = 177
pub const pass_length = frame_width + turn_length
pub const passes = skein.bundles * passes_per_bundle
pub const length = passes * pass_length

pub type Position = Int where 0 <= it < length

// No two passes are wound quite as tightly, so each lies a little ahead of its bundle or behind it.
// A tie's straight edge is ragged once it's woven, which is the feathering that ikat is known for.
type Slip = Int where -2 <= it <= 2
const slips: [Slip; 17] = [0, 1, -1, 0, 1, 0, -2, 0, 1, -1, 0, 2, 0, -1, 1, 0, -1]

// The spot on the frame where this part of the thread lay.
pub fn spot_under(position: Position) -> Spot {
  // The passes fill the bundles from the bottom, three to each, and the first goes to the right.
  spec number = position / pass_length
  spec crossed = columns_from_post(position % pass_length + slip_of(number))
  claim result / skein.columns == number / 3
  claim result % skein.columns == if number % 2 == 0 { crossed } else { 60 - crossed }

  pass = position / pass_length
  there_and_back = (position + turn_length + slips[pass % slips.size]) % (2 * pass_length)
  skein.spot_at(fold(there_and_back / ends_per_column), pass / passes_per_bundle)
}

// A part of the thread that lay on this spot. A pass always reaches the post that it's heading for,
// so it takes one that goes to the left for the first column, and to the right for the others.
pub fn position_on(column: Column, bundle: skein.Bundle) -> Position {
  claim spot_under(result) == skein.spot_at(column, bundle)

  first = bundle * passes_per_bundle
  (pass, crossed) = if column == 0 {
    (first + 1 - first % 2, skein.columns - 1)
  } else {
    (first + first % 2, column)
  }

  pass * pass_length + (crossed - 1) * ends_per_column + max(-slips[pass % slips.size], 0)
}

// How many ends ahead of its bundle a pass lies.
pub spec fn slip_of(pass: Size) -> Int {
  claim -2 <= result <= 2

  slips[pass % slips.size]
}

// How many columns from its own post a pass is, this many ends after leaving it. The other post is
// 60 away, and a pass that has slipped ahead has begun to come back from it.
spec fn columns_from_post(ends: Int) -> Int {
  if ends < 0 { 0 } else if ends < 180 { 1 + ends / 3 } else { 59 }
}

// A tie that's clear of the posts binds three ends in a row on each pass of its own bundle, and no
// other thread at all.
pub proof fn tie_binds_its_own_stretch(column: Column, bundle: skein.Bundle, at: Position) {
  require 2 <= column <= 58

  spec pass = at / pass_length
  spec from_post = if pass % 2 == 0 { 3 * column - 3 } else { 177 - 3 * column }
  spec first = pass * pass_length + from_post - slip_of(pass)
  claim (spot_under(at) == skein.spot_at(column, bundle))
    == (3 * bundle <= pass < 3 * bundle + 3 and first <= at < first + 3)
}

// The thread is unbroken on the frame, so it never skips a column or a bundle.
pub proof fn thread_never_jumps(at: Position) {
  require at + 1 < length

  spec here = spot_under(at)
  spec next = spot_under(at + 1)
  claim (next % skein.columns - here % skein.columns).abs() <= 1
  claim 0 <= next / skein.columns - here / skein.columns <= 1
}

// The column that's reached after this many steps across the frame and back.
fn fold(steps: Int) -> Column {
  last = skein.columns - 1
  if steps <= last { steps } else { 2 * last - steps }
}

// A dyer ties many identical lengths at once, so the thread goes on repeating for as long as the
// loom wants it.
pub type Thread { pub readonly shades: List<Shade> } where shades.size == length

pub fn Thread.unwind(dyed: Skein) -> Thread {
  claim every at in 0..length { result.shades[at] == dyed.shades[spot_under(at)] }

  Thread { shades: List.filled_by(length, at => dyed.shades[spot_under(at)]) }
}

// The shade at any distance from the thread's start.
pub fn Thread.at(self, distance: Int) -> Shade { @shades[distance.floor_mod(length)] }

// What a dip does to the spots of a skein, it does to the thread that's unwound from them.
pub proof fn bound_thread_takes_no_dye(before: Skein, bath: Dye, at: Position) {
  spec was = Thread.unwind(before).shades[at]
  spec now = Thread.unwind(after_dip(before, bath)).shades[at]
  claim now == (if before.ties[spot_under(at)] { was } else { dye.dipped(was, bath) })
}

fn after_dip(take before: Skein, bath: Dye) -> Skein {
  before.dip(bath)
  before
}
