import ../workshop/brush { Brush }
import ../workshop/weaving_helpers { tiled_slant, upright_bands }
import ./loom { Loom }
import ./skein_helpers { even_bands, marks_of, resisted, speckled }

fn widths(weft: Thread, rows: Rows) -> List<Int> {
  marks_of(weft).filter(mark => mark.rows == rows).map(mark => Int(mark.width))
}

test "bands every 60 ends line up wherever two rows take a multiple of 60" {
  expect widths(even_bands(20), 2) == [87, 117, 147, 177, 207, 237]
}

test "bands every 90 ends line up somewhere else" {
  expect widths(even_bands(30), 2) == [87, 132, 177, 222]
}

test "a lopsided design lines up at the frame's width, and makes plaid at simple fractions of it" {
  weft = Thread.unwind(resisted((column, _) => column < 25))
  expect widths(weft, 2) == [177]
  expect widths(weft, 4) == [87]
  expect widths(weft, 6) == [117, 237]
}

test "a thread of one color has no repeat to find" {
  expect marks_of(Thread.unwind(resisted((_, _) => false))).is_empty()
}

test "random speckles line up only at the width that they were tied at" {
  expect widths(speckled(7), 2).all(width => width == thread.frame_width)
}

fn gold_and_blue(weft: Thread) -> (List<Int>, List<Int>) {
  marks = marks_of(weft)
  (
    marks.filter(mark => mark.rows == 2).map(mark => Int(mark.width)),
    marks.filter(mark => mark.rows != 2).map(mark => Int(mark.width)),
  )
}

test "four upright bands have no tag at 155, where they're scattered" {
  expect gold_and_blue(upright_bands(Brush { fold: :unfolded }, [4, 19, 34, 49]))
    == ([177], [87, 117, 237])
}

test "tiled bands have their tag at 207, where they're upright, and not at 208" {
  expect gold_and_blue(upright_bands(Brush { fold: :tiles }, [6, 15]))
    == ([87, 132, 177, 222], [102, 117, 162, 192, 207])
}

test "fine bands in small tiles have a gold tag at 87" {
  weft = upright_bands(Brush { is_broad: false, fold: :small_tiles }, [0, 4, 8])
  expect widths(weft, 2).has(87)
}

test "of widths that stand out close together, only one has a tag" {
  expect marks_of(tiled_slant()).map(mark => Int(mark.width)) == [87, 100, 109, 132, 177]
}

// This weaves the cloth, and compares each row with the one that the mark says it will match.
test "the cloth lines up as well as each mark says" {
  weft = even_bands(20)
  for mark in marks_of(weft) {
    var trial = Loom(weft), same = 0
    trial.set_width(mark.width)
    for _ in 0..200 + mark.rows { trial.weave_row(turn_length) }
    for row in 0..200 {
      for end, shade in trial.rows[row].cells {
        if shade == trial.rows[row + mark.rows].cells[end] { same += 1 }
      }
    }

    expect (same * 100 / (200 * mark.width) - mark.percent()).abs() <= 2
  }
}
