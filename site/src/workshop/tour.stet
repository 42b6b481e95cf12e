// The widths that the teacher takes a thread through, to show what it can do.
import random
import ../craft/loom { Width }
import ../craft/repeats { Mark }
import ../craft/thread { frame_width }
import ./weaver { Weaver }

data Stop { width: Width, rows: Int }

// The loom stays at its width until it has woven `until` rows in all.
pub type Tour { stops: List<Stop>, until: Int }

// After `first_rows` of the picture, there's a drift, a width that lines up, a quicker drift from
// that, and a plaid.
pub fn Tour.new(at_loom: Weaver, first_rows: Int, seed: u32) -> Tour {
  var rng = random.new(u64(seed))
  others = at_loom.marks.filter(mark => mark.width != frame_width and mark.width > 100)
  (solid, plaid) = (others.filter(mark => mark.rows == 2), others.filter(mark => mark.rows > 2))
  side = if rng.below(2) == 0 { -1 } else { 1 }
  var stops: List<Stop> = [Stop { width: frame_width + side, rows: 90 }]
  if not solid.is_empty() {
    width = solid[rng.below(solid.size)].width
    stops.push(Stop { width, rows: 80 })
    stops.push(Stop { width: width - 2, rows: 44 })
  }

  if not plaid.is_empty() {
    stops.push(Stop { width: plaid[rng.below(plaid.size)].width, rows: 50 })
  }

  Tour { stops, until: at_loom.loom.row_count() + first_rows }
}

pub fn Tour.step(edit self, edit at_loom: Weaver) {
  if at_loom.loom.row_count() < @until or @stops.is_empty() { return }
  stop = @stops.remove(0)
  at_loom.set_width(stop.width)
  @until = at_loom.loom.row_count() + stop.rows
}

pub fn Tour.is_over(self, at_loom: Weaver) -> Bool {
  @stops.is_empty() and at_loom.loom.row_count() >= @until
}
