import ./skein_helpers { resisted, speckled }

type Step = weave(Turn) | set_width(Width) | knot_on(u8)

// Follows the thread through the cloth one end at a time, as a finger would.
fn unpick(rows: [Row]) -> List<Shade> {
  var pulled = List<Shade>(), end = 0
  for number, row in rows {
    for _ in row.cells {
      if number % 2 == 1 { end -= 1 }
      pulled.push(row.cells[end])
      if number % 2 == 0 { end += 1 }
    }

    pulled.extend(row.turn)
  }

  pulled
}

test "whatever the weaver does, the cloth unpicks into the thread that went in" (
  steps: List<Step>,
) {
  threads = [speckled(1), speckled(2)]
  var loom = Loom(threads[0]), fed = List<Shade>(), current = 0, next = 0
  for step in steps {
    before = copy loom.rows
    match step {
      :set_width(width) => loom.set_width(width)
      :knot_on(choice) => {
        (current, next) = (Int(choice) % 2, 0)
        loom.knot_on(threads[current])
      }
      :weave(turn) => {
        loom.weave_row(turn)
        for _ in 0..loom.rows[before.size].cells.size + turn {
          fed.push(threads[current].shades[next])
          next = (next + 1) % thread.length
        }
      }
    }

    expect loom.rows[..before.size] == before
  }

  expect unpick(loom.rows) == fed
}

test "at the frame's width, the picture appears the right way round, again and again" {
  // The left third is tied in the lower half, and the right third in the upper half.
  dyed = resisted((column, bundle) => if bundle < 16 { column <= 20 } else { column >= 40 })
  var loom = Loom(Thread.unwind(dyed))
  for _ in 0..2 * thread.passes { loom.weave_row(thread.turn_length) }

  for number, row in loom.rows {
    is_lower = number % 96 < 48
    expect row.cells[2..58].all(shade => (shade == dye.undyed) == is_lower)
    expect row.cells[62..115].all(shade => shade != dye.undyed)
    expect row.cells[119..175].all(shade => (shade == dye.undyed) != is_lower)
  }
}

test "a new width waits until the shuttle is back at the left edge" {
  var loom = Loom(speckled(1))
  loom.weave_row(3)
  loom.set_width(100)
  for _ in 0..3 { loom.weave_row(3) }
  expect loom.rows.map(row => row.cells.size) == [177, 177, 100, 100]
}

test "cutting off old rows doesn't change what's woven next" {
  var whole = Loom(speckled(1)), cut = Loom(speckled(1))
  for _ in 0..8 {
    whole.weave_row(3)
    cut.weave_row(3)
    cut.keep_newest(3)
  }

  expect cut.rows == whole.rows[5..] and cut.row_count() == 8
}
