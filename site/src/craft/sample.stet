// A cloth that's worth keeping, and all that it takes to make it again.
import json { Json }
import ./cloth { Row }
import ./loom { Loom, Width }
import ./recipe { Picture }
import ./skein { Skein }
import ./thread { Thread }

pub const swatch_rows = 96

pub data Sample { picture: Picture, width: Width }
pub Sample is Json

// The frame may hold another skein by now, so the shades are read from the thread itself.
pub fn Sample.of(weaving: Loom) -> Sample {
  picture =
    Picture.paint((column, bundle) => weaving.weft.shades[thread.position_on(column, bundle)])
  Sample { picture, width: weaving.width }
}

// A sample has the shades of the skein that the loom's thread came from, and gives that thread
// again.
pub proof fn has_the_looms_skein(dyed: Skein, weaving: Loom) {
  require weaving.weft == Thread.unwind(dyed)

  spec kept = Sample.of(weaving)
  claim kept.picture.shades == dyed.shades and kept.width == weaving.width
  claim kept.weft() == weaving.weft
}

pub fn Sample.weft(self) -> Thread { Thread.unwind(@picture.dyed()) }

// The oldest row is first.
pub fn Sample.swatch(self) -> List<Row> {
  claim result.size == 96
  claim every number, row in result { loom.is_plain_row(row, @weft(), @width, number) }

  var weaving = Loom(@weft())
  weaving.set_width(@width)
  for count in 0..swatch_rows {
    invariant weaving.has_woven_plainly(count)
      and weaving.rows.size == count
      and weaving.cut_count == 0

    weaving.weave_row(thread.turn_length)
  }

  weaving.rows
}
