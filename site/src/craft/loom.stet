// The loom, which folds a thread back and forth into cloth.
import ./cloth { Heading, Row, joins, read_back }
import ./dye { Shade }
import ./thread { Thread }

pub const narrowest = 87
pub const widest = 237
pub type Width = Int where narrowest <= it <= widest

// How much thread the weaver leaves in the loop at an edge.
pub const tightest_turn = 1
pub const loosest_turn = 15
pub type Turn = Int where tightest_turn <= it <= loosest_turn

// `used` is how much of this thread has been woven. `rows` has the oldest first, and `cut_count`
// rows came before those. Only the proofs remember those, as `cut_off`.
pub type Loom {
  pub readonly weft: Thread,
  pub readonly used: Int = 0,
  pub readonly width: Width = thread.frame_width,
  pub readonly rows: List<Row> = [],
  pub readonly cut_count: Int = 0,
  cut_off: ProofOnly<List<Row>> = proof_only([]),
}
  claim @cut_off.size == @cut_count
  claim every i in 1..@rows.size { joins(@rows[i - 1], @rows[i]) }
  claim every row in @rows { narrowest <= row.cells.size <= widest }

pub fn Loom.new(take weft: Thread) -> Loom { Loom { weft } }

// The number of rows that have ever been woven.
pub fn Loom.row_count(self) -> Int { @cut_count + @rows.size }

// Every row that has ever been woven, whether or not the loom still has it.
pub spec fn Loom.all_rows(self) -> [Row] { @cut_off + @rows }

// Every row that an earlier loom had woven is still in its place, just as it was.
pub spec fn Loom.has_rows_of(self, earlier: Loom) -> Bool {
  count = earlier.all_rows().size
  count <= @all_rows().size and @all_rows()[..count] == earlier.all_rows()
}

// All that the cloth has gained since then is the same thread, in order, from where it had got to.
pub spec fn Loom.goes_on_from(self, earlier: Loom) -> Bool {
  @weft == earlier.weft
    and @used >= earlier.used
    and read_back(@all_rows())
      == read_back(earlier.all_rows()) + stretch(@weft, earlier.used, @used - earlier.used)
}

// Whether this is the row of that number, for a thread that's woven from its start and from the
// left edge, at one width and with turns of 3.
pub spec fn is_plain_row(row: Row, weft: Thread, width: Int, number: Int) -> Bool {
  opaque
  start = number * (width + 3)
  across = stretch(weft, start, width)
  row.heading == (if number % 2 == 0 { Heading.rightward } else { Heading.leftward })
    and row.cells == (if number % 2 == 0 { across } else { across.reversed() })
    and row.turn == stretch(weft, start + width, 3)
}

// This thread has gone into just so many rows, and they're all plain ones of the chosen width.
pub spec fn Loom.has_woven_plainly(self, count: Int) -> Bool {
  first = @all_rows().size - count
  0 <= count
    and 0 <= first
    and @used == count * (@width + 3)
    and @next_width() == @width
    and (@next_heading() == :rightward) == (count % 2 == 0)
    and every number in 0..count {
      is_plain_row(@all_rows()[first + number], @weft, @width, number)
    }
}

pub fn Loom.next_heading(self) -> Heading {
  if @rows.last()?.heading == :rightward { :leftward } else { :rightward }
}

// The shuttle has to come back from where it is, so a new width waits for the left edge.
pub fn Loom.next_width(self) -> Width {
  claim if @next_heading() == :rightward { result == @width }

  if @rows.last() is some(row) and row.heading == :rightward { row.cells.size } else { @width }
}

pub fn Loom.weave_row(edit self, turn: Turn) {
  // The cloth gains exactly the next stretch of thread, turn and all, and the loom goes on from the
  // end of that stretch. So nothing is skipped, repeated or put out of order.
  spec taken = old @next_width() + turn
  claim read_back(@rows) == read_back(old @rows) + stretch(@weft, old @used, taken)
  claim @used == old @used + taken

  // It gains one row, and those that were there stay as they were.
  claim @rows.size == (old @rows).size + 1 and @rows[..@rows.size - 1] == old @rows
  claim @rows[@rows.size - 1].cells.size == old @next_width()
  claim @weft == old @weft and @width == old @width and @cut_count == old @cut_count
  claim @has_rows_of(old self) and @goes_on_from(old self)
  claim every count: Int {
    if turn == 3 and (old self).has_woven_plainly(count) { @has_woven_plainly(count + 1) }
  }

  (heading, width) = (@next_heading(), @next_width())
  across = @unreel(@used, width)
  cells = if heading == :rightward { across } else { across.reversed() }
  @rows.push(Row { heading, cells, turn: @unreel(@used + width, turn) })
  @used += width + turn
}

fn Loom.unreel(self, from: Int, count: Size) -> List<Shade> {
  List.filled_by(count, k => @weft.at(from + k))
}

// This much of a thread that repeats without end.
pub spec fn stretch(weft: Thread, from: Int, count: Int) -> [Shade] {
  range_list(from, from + count).map(distance => weft.shades[distance.floor_mod(thread.length)])
}

pub fn Loom.set_width(edit self, width: Width) {
  claim identical(self, Loom { ..old self, width })

  @width = width
}

// Ties a new thread to the end of the cloth, in place of what's left of the old one.
pub fn Loom.knot_on(edit self, take weft: Thread) {
  claim identical(self, Loom { ..old self, weft, used: 0 })

  @weft = weft
  @used = 0
}

// A loom that will go on just as this one would, for trying things out. It has only the last row.
pub fn Loom.twin(self) -> Loom {
  claim result.next_heading() == @next_heading() and result.next_width() == @next_width()

  first = max(@rows.size - 1, 0)
  Loom {
    weft: @weft,
    used: @used,
    width: @width,
    rows: @rows[first..],
    cut_count: @cut_count + first,
    cut_off: proof_only(@cut_off + @rows[..first]),
  }
}

// Cuts off the oldest rows, so that a loom can run all day in the same memory.
pub fn Loom.keep_newest(edit self, count: Size) {
  require count > 0
  spec cut = max((old @rows).size - count, 0)
  claim @rows == (old @rows)[cut..] and @cut_count == old @cut_count + cut
  claim @weft == old @weft and @used == old @used and @width == old @width
  claim @all_rows() == old @all_rows()

  extra = max(@rows.size - count, 0)
  @cut_off = proof_only(@cut_off + @rows[..extra])
  @rows.remove_range(0, extra)
  @cut_count += extra
}
