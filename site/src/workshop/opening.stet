// The workshop as a visitor finds it, with a morning's cloth already woven.
import ../craft/loom { Loom, Width }
import ../craft/patterns { Pattern }
import ../craft/thread { Thread }
import ./bench { Bench }
import ./weaver { Weaver }

// Each run is an even number of rows, so that the next begins at the left edge.
data Run { pattern: Pattern, width: Width, rows: Int }

const morning: List<Run> = [
  Run { pattern: :fish, width: 177, rows: 192 },
  Run { pattern: :lozenges, width: 237, rows: 144 },
  Run { pattern: :stripes, width: 207, rows: 96 },
  Run { pattern: :flames, width: 178, rows: 180 },
  Run { pattern: :wells, width: 222, rows: 154 },
  Run { pattern: :pomegranates, width: 177, rows: 192 },
  Run { pattern: :stripes, width: 179, rows: 180 },
  Run { pattern: :stars, width: 177, rows: 96 },
]

pub fn at_loom() -> Weaver {
  var weaving = Loom(Thread.unwind(morning[0].pattern.picture(0).dyed()))
  for run in morning {
    weaving.knot_on(Thread.unwind(run.pattern.picture(0).dyed()))
    weaving.set_width(run.width)
    for _ in 0..run.rows { weaving.weave_row(thread.turn_length) }
  }

  Weaver(weaving)
}

// The frame holds the skein that the loom is weaving.
pub fn at_bench() -> Bench {
  claim result.owner == :teacher

  Bench(morning[morning.size - 1].pattern.picture(0).dyed(), owner: :teacher)
}
