// What a student might do at the bench and the loom, for the tests to share.
import ../craft/cloth { Row }
import ../craft/dye { Dye }
import ../craft/loom { Loom, Width }
import ../craft/patterns { Pattern }
import ../craft/skein { Skein }
import ../craft/skein_helpers { thread_of }
import ../craft/thread { Thread }
import ./brush { Brush, Touch }
import ./weaver { Weaver }

fn tie_stroke(edit work: Skein, brush: Brush, from: Touch, to: Touch) {
  for spot in brush.covers(from, to) { work.set_tie(spot, true) }
}

// One stroke, and then a dip.
pub data Dyeing { brush: Brush, from: Touch, to: Touch, bath: Dye }

// A skein that's tied and dipped at least once.
pub data Design { first: Dyeing, more: List<Dyeing> } where more.size <= 2

pub fn Design.weft(self) -> Thread {
  var work = Skein()
  for dyeing in [@first] + @more {
    tie_stroke(edit work, dyeing.brush, dyeing.from, dyeing.to)
    work.dip(dyeing.bath)
  }

  Thread.unwind(work)
}

// A stroke from the bottom bundle to the top at each of these columns, and then a dip in indigo.
pub fn upright_bands(brush: Brush, columns: [Int]) -> Thread {
  var work = Skein()
  for column in columns {
    tie_stroke(edit work, brush, Touch { column, bundle: 0 }, Touch { column, bundle: 31 })
  }

  work.dip(:indigo)
  Thread.unwind(work)
}

// A broad stroke in large tiles, whose thread stands out at several widths that are close together.
pub fn tiled_slant() -> Thread {
  first = Dyeing {
    brush: Brush { fold: :tiles },
    from: Touch { column: 42, bundle: 8 },
    to: Touch { column: 24, bundle: 7 },
    bath: :indigo,
  }

  Design { first, more: [] }.weft()
}

pub fn weaver_of(pattern: Pattern) -> Weaver { Weaver(Loom(thread_of(pattern))) }

// A spell of weaving at some width.
pub data Detour { width: Width, eases: Bool, rows: Int } where 0 <= rows <= 40
pub type Detours = List<Detour> where it.size <= 4

pub fn weave_rows(edit at_loom: Weaver, count: Int) {
  at_loom.pace = :slow
  for _ in 0..count { at_loom.step(1.0) }
}

pub fn wander(edit at_loom: Weaver, detours: [Detour]) {
  for detour in detours {
    at_loom.eases = detour.eases
    at_loom.set_width(detour.width)
    weave_rows(edit at_loom, detour.rows)
  }
}

// Whether the rows follow each other as they do when this thread is woven at 177 from the start.
pub fn is_picture(rows: [Row], weft: Thread) -> Bool {
  var steady = Loom(weft)
  for _ in 0..thread.passes + rows.size { steady.weave_row(thread.turn_length) }
  List.filled_by(thread.passes, first => steady.rows[first..first + rows.size] == rows).has(true)
}
