// The cloth's colors, kept on the GPU so that each row is sent only once.
import gpu
import graphics as g
import shading as s
import ../craft/cloth { Row }
import ../craft/loom { Loom }
import ./colors

// The texture is a ring of rows. Each has its cells, then its turn, and then a texel for its shape.
const ring_rows = 2048
const turn_start = 240
const shape_texel = 255
const texels_in_row = 256

// A shader finds a row by its age, which is 0 for the newest. `row_count` rows have been woven, and
// the loom still has the last `kept` of them.
pub type ClothMap { texture: g.Texture, row_count: Int = 0, pub readonly kept: Int = 0 }

pub fn ClothMap.new() -> ClothMap {
  ClothMap { texture: g.create_writable_texture(texels_in_row, ring_rows) }
}

pub fn ClothMap.catch_up(edit self, woven: Loom) {
  first = max(@row_count, woven.cut_count)
  @write(first, woven.rows[first - woven.cut_count..])
  (@row_count, @kept) = (woven.row_count(), woven.rows.size)
}

// These go just ahead of the newest row, where they have ages below zero.
pub fn ClothMap.write_forecast(self, rows: [Row]) { @write(@row_count, rows) }

fn ClothMap.write(self, first: Int, rows: [Row]) {
  top = first % ring_rows
  before_wrap = min(rows.size, ring_rows - top)
  @write_block(top, rows[..before_wrap])
  @write_block(0, rows[before_wrap..])
}

fn ClothMap.write_block(self, top: Size, rows: [Row]) {
  if rows.is_empty() { return }
  block = gpu.Buffer.of(rows.flat_map(texels))
  @texture.fill_part(0, top, texels_in_row, rows.size, (x, y) => {
    block.items().get((y -% top) *% texels_in_row +% x)
  })
}

fn texels(row: Row) -> List<s.Rgba> {
  var line = List.filled(texels_in_row, s.transparent)
  for end, shade in row.cells { line[end] = colors.of_shade(shade).opaque() }
  for k, shade in row.turn { line[turn_start + k] = colors.of_shade(shade).opaque() }
  heading: F32 = if row.heading == :rightward { 1.0 } else { -1.0 }
  line[shape_texel] = s.rgba(F32(row.cells.size), F32(row.turn.size), heading, 1.0)
  line
}

// A row as a shader sees it. `heading` is 1.0 for rightward and -1.0 for leftward. `slot` stays the
// same as the row ages, so it also seeds the row's irregularities.
pub data MappedRow { slot: i32, width: F32, turn: F32, heading: F32 }

// The ring, as it is in one frame.
pub data Ring { newest: i32, kept: F32 }

pub fn ClothMap.ring(self) -> Ring {
  Ring { newest: i32((@row_count - 1).floor_mod(ring_rows)), kept: F32(@kept) }
}

pub fn ClothMap.row(self, ring: Ring, age: F32) -> MappedRow {
  slot =
    (ring.newest -% i32.wrap(s.floor(age).to_int_clamped(-ring_rows, ring_rows))) & (ring_rows - 1)
  shape = @texture.load(shape_texel, slot)
  MappedRow {
    slot,
    width: if age < ring.kept { shape.r } else { 0.0 },
    turn: shape.g,
    heading: shape.b,
  }
}

pub fn ClothMap.cell(self, row: MappedRow, x: F32) -> s.Rgb {
  @texture.load(min(x, row.width - 1.0).to_int_clamped(0, turn_start), row.slot).rgb()
}

pub fn ClothMap.turn_cell(self, row: MappedRow, along: F32) -> s.Rgb {
  end = min(along, row.turn - 1.0).to_int_clamped(0, loom.loosest_turn - 1)
  @texture.load(turn_start + end, row.slot).rgb()
}
