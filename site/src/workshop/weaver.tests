import ../craft/patterns { Pattern }

fn weaving(pattern: Pattern) -> Weaver { Weaver(Loom(Thread.unwind(pattern.picture(1).dyed()))) }

fn weave_for(edit weaver: Weaver, seconds: Int) {
  for _ in 0..seconds * 16 { weaver.step(1.0 / 16.0) }
}

test "rows come at the chosen pace, and not at all during a pause" {
  var weaver = weaving(:stars)
  weave_for(edit weaver, 2)
  expect weaver.loom.row_count() == 1 + 10
  weaver.pace = :fast
  weave_for(edit weaver, 1)
  weaver.is_paused = true
  weave_for(edit weaver, 5)
  expect weaver.loom.row_count() == 1 + 10 + 24
}

test "the turns are eased at a marked width, if that's wanted" (eases: Bool) {
  var weaver = weaving(:stars)
  weaver.eases = eases
  weaver.set_width(179)
  weave_for(edit weaver, 4)
  expect weaver.loom.rows.all(row => row.turn.size == thread.turn_length)

  weaver.set_width(177)
  weave_for(edit weaver, 6)
  expect (easing.lead(weaver.loom) == 0) == eases
}

test "a long day's weaving keeps only the newest rows" {
  var weaver = weaving(:stripes)
  weaver.pace = :fast
  weave_for(edit weaver, 100)
  expect weaver.loom.rows.size == rows_kept and weaver.loom.row_count() == 2401
}

test "the forecast is what's then woven, drifting or easing" {
  var weaver = weaving(:lozenges)
  for width in [179, 147, 177] {
    weaver.set_width(width)
    (coming, first) = (weaver.forecast(15), weaver.loom.rows.size)
    weave_for(edit weaver, 3)
    expect weaver.loom.rows[first..] == coming
  }
}

test "a new thread starts from the left with its own marks, and spares the old rows" (
  is_odd: Bool,
) {
  var weaver = weaving(:stars)
  weaver.set_width(200)
  weave_for(edit weaver, if is_odd { 2 } else { 1 })
  (before, fresh) = (copy weaver.loom.rows, weaving(:lozenges))
  weaver.knot_on(fresh.loom.weft)
  expect weaver.loom.rows[..before.size] == before
  expect weaver.loom.rows.last() == fresh.loom.rows[0] and weaver.marks == fresh.marks
}
