// The dyed skein, unwound into one long thread. A warp thread is called an end, and every length is
// measured in ends, as the number of warp threads that it would cross.
import ./dye { Dye, Shade }
import ./skein { Column, Skein, Spot }

pub const ends_per_column = 3
pub const passes_per_bundle = 3

// A pass is the way across the tying frame, and then the turn round its post.
pub const turn_length = 3
pub const frame_width = 177
pub const pass_length = frame_width + turn_length
pub const passes = skein.bundles * passes_per_bundle
pub const length = passes * pass_length

pub type Position = Int where 0 <= it < length

// No two passes are wound quite as tightly, so each lies a little ahead of its bundle or behind it.
// A tie's straight edge is ragged once it's woven, which is the feathering that ikat is known for.
type Slip = Int where -2 <= it <= 2
const slips: [Slip; 17] = [0, 1, -1, 0, 1, 0, -2, 0, 1, -1, 0, 2, 0, -1, 1, 0, -1]

// The spot on the frame where this part of the thread lay.
pub fn spot_under(position: Position) -> Spot {
  pass = position / pass_length
  there_and_back = (position + turn_length + slips[pass % slips.size]) % (2 * pass_length)
  skein.spot_at(fold(there_and_back / ends_per_column), pass / passes_per_bundle)
}

// The column that's reached after this many steps across the frame and back.
fn fold(steps: Int) -> Column {
  last = skein.columns - 1
  if steps <= last { steps } else { 2 * last - steps }
}

// A dyer ties many identical lengths at once, so the thread goes on repeating for as long as the
// loom wants it.
pub type Thread { pub readonly shades: List<Shade> } where shades.size == length

pub fn Thread.unwind(dyed: Skein) -> Thread {
  claim every at in 0..length { result.shades[at] == dyed.shades[spot_under(at)] }

  Thread { shades: List.filled_by(length, at => dyed.shades[spot_under(at)]) }
}

// The shade at any distance from the thread's start.
pub fn Thread.at(self, distance: Int) -> Shade { @shades[distance.floor_mod(length)] }

// What a dip does to the spots of a skein, it does to the thread that's unwound from them.
pub proof fn bound_thread_takes_no_dye(before: Skein, bath: Dye, at: Position) {
  spec was = Thread.unwind(before).shades[at]
  spec now = Thread.unwind(after_dip(before, bath)).shades[at]
  claim now == (if before.ties[spot_under(at)] { was } else { dye.dipped(was, bath) })
}

fn after_dip(take before: Skein, bath: Dye) -> Skein {
  before.dip(bath)
  before
}
