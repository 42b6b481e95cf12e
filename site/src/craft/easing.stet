// After a drift, the right width isn't enough to bring the picture back, since the rows now start
// at the wrong part of the thread. A weaver can't skip any, so she pulls the turns tight or lets
// them out into loops until the rows are in line again.
import ./loom { Loom, Turn }
import ./skein { Skein }
import ./thread { Thread, frame_width, pass_length, turn_length }

const most_tightening = turn_length - loom.tightest_turn
const most_loosening = loom.loosest_turn - turn_length

// Two rows on this loom and two passes on the frame are both whole multiples of this length.
fn cycle(weaving: Loom) -> Int {
  claim 0 < result <= 360 and 2 * (weaving.next_width() + turn_length) % result == 0

  (2 * (weaving.next_width() + turn_length)).gcd(2 * pass_length)
}

// How far the thread has run ahead of the last place where this row would have been in line.
pub fn lead(weaving: Loom) -> Int {
  outward = if weaving.next_heading() == :leftward { weaving.next_width() + turn_length } else { 0 }
  (weaving.used - outward).floor_mod(cycle(weaving))
}

// Whether the rows to come need no easing at the chosen width. They aren't in line while the
// shuttle has yet to come back from a row of another.
pub fn is_in_line(weaving: Loom) -> Bool {
  weaving.next_width() == weaving.width and lead(weaving) == 0
}

// Whether the rows to come are those that the frame held.
pub fn is_on_picture(weaving: Loom) -> Bool {
  // The next row starts where one of the frame's passes did, and goes the same way.
  spec pass = weaving.used.floor_div(pass_length)
  spec is_same_way = (weaving.next_heading() == :rightward) == (pass.floor_mod(2) == 0)
  spec is_frame_wide = weaving.width == frame_width and weaving.next_width() == frame_width
  claim result == (is_frame_wide and weaving.used == pass * pass_length and is_same_way)

  proof gcd_with_itself(2 * pass_length)
  weaving.width == frame_width and is_in_line(weaving)
}

proof fn gcd_with_itself(n: Size) { claim n.gcd(n) == n }

// The fewest rows that can make up a lead, if a turn can be 2 ends tighter or 12 looser.
spec fn rows_to_make_up(ahead: Int, cycle_length: Int) -> Int {
  min((ahead + 1) / 2, (cycle_length - ahead + 11) / 12)
}

// How many more rows easing will take. One of another width comes first, and may leave any lead.
pub spec fn rows_left(weaving: Loom) -> Int {
  opaque

  claim if weaving.next_width() == weaving.width { 0 <= result <= 26 } else { result == 27 }
  claim (result == 0) == (weaving.next_width() == weaving.width and lead(weaving) == 0)

  if weaving.next_width() != weaving.width { return 27 }
  rows_to_make_up(lead(weaving), cycle(weaving))
}

// Each row that's woven with an eased turn leaves fewer to go, until there are none.
pub proof fn eased_row_comes_nearer(before: Loom, after: Loom) {
  require after.used == before.used + before.next_width() + next_turn(before)
  require after.next_heading() != before.next_heading()
  require after.width == before.width and after.next_width() == before.width
  claim rows_left(after) <= max(rows_left(before) - 1, 0)

  if before.next_width() == before.width {
    prove cycle(after) == cycle(before)
    prove lead(after) == (lead(before) + next_turn(before) - turn_length).floor_mod(cycle(before))
  }
}

// Falls back or catches up, whichever takes fewer rows.
pub fn next_turn(weaving: Loom) -> Turn {
  claim (result == turn_length) == (lead(weaving) == 0)

  // The turn brings the rows one row's easing nearer to being in line, and never overshoots.
  spec new_lead = (lead(weaving) + result - turn_length).floor_mod(cycle(weaving))
  claim rows_to_make_up(new_lead, cycle(weaving))
    == max(rows_to_make_up(lead(weaving), cycle(weaving)) - 1, 0)

  ahead = lead(weaving)
  behind = cycle(weaving) - ahead
  if ahead * most_loosening <= behind * most_tightening {
    turn_length - min(ahead, most_tightening)
  } else {
    turn_length + min(behind, most_loosening)
  }
}

// If the next row is of the chosen width and easing leaves its turn alone, the same goes for every
// row after it. This is only here to be proved.
pub fn stays_in_line(take weaving: Loom, rows: Size) -> Bool {
  require weaving.next_width() == weaving.width and next_turn(weaving) == turn_length
  claim result

  for _ in 0..rows {
    invariant rows_left(weaving) == 0

    spec before = weaving
    weaving.weave_row(next_turn(weaving))
    proof eased_row_comes_nearer(before, weaving)
  }

  weaving.next_width() == weaving.width and next_turn(weaving) == turn_length
}

// On the picture, a row shows its bundle of the frame the right way round, within two ends of where
// it was tied. The cloth's first end is three in from the skein's edge, past the post.
pub fn row_shows_the_frame(dyed: Skein, take weaving: Loom, end: Int) -> ProofOnly<Bool> {
  require weaving.weft == Thread.unwind(dyed) and is_on_picture(weaving) and 0 <= end < 177
  claim result

  pass = weaving.used.floor_div(180).floor_mod(96)
  spec start = weaving.used
  spec slip = if pass % 2 == 0 { thread.slip_of(pass) } else { -thread.slip_of(pass) }
  spec spot = skein.spot_at((3 + end + slip) / 3, pass / 3)
  spec along = if pass % 2 == 0 { end } else { 176 - end }
  prove (start + along).floor_mod(thread.length) == pass * 180 + along
  prove thread.spot_under(pass * 180 + along) == spot
  weaving.weave_row(next_turn(weaving))
  proof_only(weaving.rows[weaving.rows.size - 1].cells[end] == dyed.shades[spot])
}
