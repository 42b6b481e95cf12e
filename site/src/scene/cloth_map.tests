import ../workshop/weaver
import ./web

test "the widest row and the loosest turn fit side by side, and keep all their colors" {
  shades = List.filled_by(loom.widest + loom.loosest_turn, k => u8.wrap(k))
  row = Row { heading: :leftward, cells: shades[..loom.widest], turn: shades[loom.widest..] }
  line = texels(row)
  expect line[..loom.widest] + line[turn_start..turn_start + loom.loosest_turn]
    == shades.map(shade => colors.of_shade(shade).opaque())
}

// Otherwise the ghost of the rows to come would be written over the oldest cloth.
expect weaver.rows_kept + web.forecast_rows <= ring_rows
