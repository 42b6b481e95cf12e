import ./skein_helpers { speckled }

fn drifted(rows: Int) -> Loom {
  var weaving = Loom(speckled(3))
  weaving.set_width(thread.frame_width + 1)
  for _ in 0..rows { weaving.weave_row(turn_length) }
  weaving
}

test "after any drift, easing brings back the very rows that the frame held" {
  set_time_limit(2m)
  var steady = Loom(speckled(3))
  for _ in 0..thread.passes { steady.weave_row(turn_length) }
  for rows in 0..360 {
    var weaving = drifted(rows)
    weaving.set_width(thread.frame_width)
    for _ in 0..28 { weaving.weave_row(next_turn(weaving)) }
    pass = weaving.used / pass_length % thread.passes
    weaving.weave_row(next_turn(weaving))
    expect weaving.rows.last() == steady.rows[pass]
  }
}

test "at every width, the turns are back to normal within 28 rows" {
  start = drifted(51)
  for width in loom.narrowest..=loom.widest {
    var weaving = copy start
    weaving.set_width(width)
    for _ in 0..28 { weaving.weave_row(next_turn(weaving)) }
    for _ in 0..4 {
      expect next_turn(weaving) == turn_length
      weaving.weave_row(turn_length)
    }
  }
}

test "a small lead is pulled in, and a large one is let out" {
  var (slight, far) = (drifted(10), drifted(200))
  slight.set_width(thread.frame_width)
  far.set_width(thread.frame_width)
  expect next_turn(slight) == 1 and next_turn(far) == 15
}
