import ../craft/dye
import ../craft/patterns { Pattern }
import ../craft/sample { Sample }
import ../craft/skein_helpers { even_bands, is_in_band }
import ./brush { Brush, Fold, Touch }
import ./weaving_helpers {
  Design, Detours, Dyeing, is_picture, upright_bands, wander, weave_rows, weaver_of,
}

fn weave_for(edit weaver: Weaver, seconds: Int) {
  for _ in 0..seconds * 16 { weaver.step(1.0 / 16.0) }
}

test "rows come at the chosen pace, and not at all during a pause" {
  var weaver = weaver_of(:stars)
  weave_for(edit weaver, 2)
  expect weaver.loom.row_count() == 1 + 10
  weaver.pace = :fast
  weave_for(edit weaver, 1)
  weaver.is_paused = true
  weave_for(edit weaver, 5)
  expect weaver.loom.row_count() == 1 + 10 + 24
}

test "the turns are eased at a marked width, if that's wanted" (eases: Bool) {
  var weaver = weaver_of(:stars)
  weaver.eases = eases
  weaver.set_width(179)
  weave_for(edit weaver, 4)
  expect weaver.loom.rows.all(row => row.turn.size == thread.turn_length)

  weaver.set_width(177)
  weave_for(edit weaver, 6)
  expect (easing.lead(weaver.loom) == 0) == eases
}

// Goes back to 177 with easing on, and checks that the picture is there after 28 rows of that
// width, and that the cloth has all of the thread that's been used.
fn expect_way_back(take weaver: Weaver) {
  weaver.eases = true
  weaver.set_width(177)
  if weaver.loom.next_width() != 177 { weave_rows(edit weaver, 1) }
  weave_rows(edit weaver, 28)
  first = weaver.loom.rows.size
  weave_rows(edit weaver, thread.passes)
  expect is_picture(weaver.loom.rows[first..], weaver.loom.weft)

  unpicked = weaver.loom.rows.flat_map(row => {
    (if row.heading == :rightward { row.cells } else { row.cells.reversed() }) + row.turn
  })

  expect unpicked == List.filled_by(unpicked.size, at => weaver.loom.weft.at(at))
}

test "whatever a student dyes and wherever she wanders, 177 brings her picture back" (
  design: Design,
  detours: Detours,
) {
  set_time_limit(4m)
  var weaver = Weaver(Loom(design.weft()))
  wander(edit weaver, detours)
  expect_way_back(weaver)
}

test "a fine line in large tiles comes back after 24 rows at 178" {
  first = Dyeing {
    brush: Brush { is_broad: false, fold: :tiles },
    from: Touch { column: 8, bundle: 26 },
    to: Touch { column: 21, bundle: 14 },
    bath: :indigo,
  }

  var weaver = Weaver(Loom(Design { first, more: [] }.weft()))
  weaver.set_width(178)
  weave_rows(edit weaver, 1 + 24)
  expect_way_back(weaver)
}

test "at every gold tag, easing stands a thread's bands upright, wherever she has wandered" (
  is_wide: Bool,
  detours: Detours,
) {
  set_time_limit(4m)
  spacing = if is_wide { 30 } else { 20 }
  var weaver = Weaver(Loom(even_bands(spacing)))
  gold = weaver.marks.filter(mark => mark.rows == 2)
  expect gold.size >= 4
  for mark in gold {
    wander(edit weaver, detours)
    weaver.eases = true
    weaver.set_width(mark.width)
    weave_rows(edit weaver, 28)

    // The bands go on across the loom as they were tied, give or take two ends of feathering.
    for row in weaver.forecast(8) {
      for end, shade in row.cells {
        expect [-2, 0, 2].any(
          slip => is_in_band((3 + end + slip) / 3, spacing) == (shade == dye.undyed)
        )
      }
    }
  }
}

type BandColumn = Int where 0 <= it <= 60
type BandColumns = List<BandColumn> where 1 <= it.size <= 4

// This looks only at the cloth. In a slanting lattice, each row is like the one a repeat before it,
// but rows that are further apart are no more alike than two cells that are taken at random.
test "at a suggested tag, bands stay upright all the way down the cloth" (
  fold: Fold,
  columns: BandColumns,
) {
  set_time_limit(8m)
  var weaver = Weaver(Loom(upright_bands(Brush { fold }, columns)))
  for mark in copy weaver.marks {
    if mark.is_from_frame() { continue }
    weaver.set_width(mark.width)
    weave_rows(edit weaver, 30)
    cells = weaver.forecast(192).flat_map(row => row.cells)
    white = F64(cells.count(shade => shade == dye.undyed)) / F64(cells.size)
    chance = white * white + (1.0 - white) * (1.0 - white)
    for rows_apart in mark.rows..=96 by mark.rows {
      var alike = 0
      for at in 0..96 * mark.width {
        if cells[at] == cells[at + rows_apart * mark.width] { alike += 1 }
      }

      expect F64(alike) / F64(96 * mark.width) > chance
    }
  }
}

test "a long day's weaving keeps only the newest rows" {
  var weaver = weaver_of(:stripes)
  weaver.pace = :fast
  weave_for(edit weaver, 100)
  expect weaver.loom.rows.size == rows_kept and weaver.loom.row_count() == 2401
}

test "the forecast is what's then woven, drifting or easing" {
  var weaver = weaver_of(:lozenges)
  for width in [179, 147, 177] {
    weaver.set_width(width)
    (coming, first) = (weaver.forecast(15), weaver.loom.rows.size)
    weave_for(edit weaver, 3)
    expect weaver.loom.rows[first..] == coming
  }
}

test "a new thread starts from the left with its own marks, and spares the old rows" (
  is_odd: Bool,
) {
  var weaver = weaver_of(:stars)
  weaver.set_width(200)
  weave_for(edit weaver, if is_odd { 2 } else { 1 })
  (before, fresh) = (copy weaver.loom.rows, weaver_of(:lozenges))
  weaver.knot_on(fresh.loom.weft)
  expect weaver.loom.rows[..before.size] == before
  expect weaver.loom.rows.last() == fresh.loom.rows[0] and weaver.marks == fresh.marks
}

fn expect_swatch(edit weaver: Weaver, kept: Sample) {
  weaver.knot_on(kept.weft(), width: kept.width)
  first = weaver.loom.rows.size - 1
  weave_rows(edit weaver, 95)
  expect weaver.loom.rows[first..] == kept.swatch()
}

test "the fish take the shuttle back at 133, and then come the stars' swatch at 132" {
  var weaver = weaver_of(:fish)
  weaver.set_width(133)
  weave_rows(edit weaver, 4)
  weaver.is_paused = true
  way_back = weaver.forecast(1)[0]
  expect way_back.heading == :leftward and way_back.cells.size == 133

  expect_swatch(edit weaver, Sample { picture: Pattern.stars.picture(0), width: 132 })
  expect weaver.loom.rows[5] == way_back and weaver.loom.rows.size == 6 + 96
}

test "a sample weaves its swatch at a tag of any kind or between them, eased or not" (eases: Bool) {
  set_time_limit(2m)
  var weaver = weaver_of(:fish)
  weaver.eases = eases
  var rows_of_tags = Set<Int>()
  cloths = [87, 102, 109, 117, 132, 177, 178, 237].map(width => (Pattern.stars, width))
    + [(Pattern.lozenges, 132)]
  for rows_before, (pattern, width) in cloths {
    weaver.set_width(200)
    weave_rows(edit weaver, rows_before)
    expect_swatch(edit weaver, Sample { picture: pattern.picture(0), width })
    if weaver.marks.first_where(mark => mark.width == width) is some(mark) {
      rows_of_tags.add(mark.rows)
    }
  }

  // The stars have no tag of four rows, which is why the lozenges are here.
  expect [2, 4, 6].all(rows => rows_of_tags.has(rows))
}
