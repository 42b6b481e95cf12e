// A cloth that's worth keeping, and all that it takes to make it again.
import json { Json }
import ./cloth { Row }
import ./loom { Loom, Width }
import ./recipe { Picture }
import ./thread { Thread }

pub const swatch_rows = 96

pub data Sample { picture: Picture, width: Width }
pub Sample is Json

// The frame may hold another skein by now, so the shades are read from the thread itself.
pub fn Sample.of(weaving: Loom) -> Sample {
  picture =
    Picture.paint((column, bundle) => weaving.weft.shades[thread.position_on(column, bundle)])
  Sample { picture, width: weaving.width }
}

pub fn Sample.weft(self) -> Thread { Thread.unwind(@picture.dyed()) }

// The oldest row is first.
pub fn Sample.swatch(self) -> List<Row> {
  var weaving = Loom(@weft())
  weaving.set_width(@width)
  for _ in 0..swatch_rows { weaving.weave_row(thread.turn_length) }
  weaving.rows
}
