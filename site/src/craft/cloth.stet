// Rows of woven thread, and what it means to read them back.
import ./dye { Shade }

pub type Heading = rightward | leftward

// `cells` has the shade at each warp end, from the left whichever way the shuttle went. `turn` is
// the loop that follows it at the edge, on the way to the next row.
pub data Row { heading: Heading, cells: List<Shade>, turn: List<Shade> }

// The thread that comes out if the cloth is unpicked, starting from its oldest row.
pub spec fn read_back(rows: [Row]) -> [Shade] {
  rows.flat_map(row => {
    (if row.heading == :rightward { row.cells } else { row.cells.reversed() }) + row.turn
  })
}

// Whether one unbroken thread can go from a row to the next. The left edge is straight, so two rows
// that meet on the right have to be equally wide.
pub spec fn joins(row: Row, next: Row) -> Bool {
  row.heading != next.heading and (row.heading == :leftward or row.cells.size == next.cells.size)
}
