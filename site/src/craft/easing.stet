// After a drift, the right width isn't enough to bring the picture back, since the rows now start
// at the wrong part of the thread. A weaver can't skip any, so she pulls the turns tight or lets
// them out into loops until the rows are in line again.
import ./loom { Loom, Turn }
import ./thread { pass_length, turn_length }

const most_tightening = turn_length - loom.tightest_turn
const most_loosening = loom.loosest_turn - turn_length

// Two rows on this loom and two passes on the frame are both whole multiples of this length.
fn cycle(weaving: Loom) -> Int {
  (2 * (weaving.next_width() + turn_length)).gcd(2 * pass_length)
}

// How far the thread has run ahead of the last place where this row would have been in line.
pub fn lead(weaving: Loom) -> Int {
  outward = if weaving.next_heading() == :leftward { weaving.next_width() + turn_length } else { 0 }
  (weaving.used - outward).floor_mod(cycle(weaving))
}

// Falls back or catches up, whichever takes fewer rows.
pub fn next_turn(weaving: Loom) -> Turn {
  claim (result == turn_length) == (lead(weaving) == 0)

  ahead = lead(weaving)
  behind = cycle(weaving) - ahead
  if ahead * most_loosening <= behind * most_tightening {
    turn_length - min(ahead, most_tightening)
  } else {
    turn_length + min(behind, most_loosening)
  }
}
