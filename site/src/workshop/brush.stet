// Which spots one touch ties. A dyer folds the skein so that one tie makes several marks, and the
// brush does the same.
import ../craft/patterns { bounce }
import ../craft/skein { Bundle, Column, Spot }

// The touch is mirrored every `across` columns and every `up` bundles. An `up` of 0 means that all
// the bundles are tied together.
pub table Fold | label: Str    | across: Int | up: Int {
  unfolded     | "No fold"     | 60          | 32
  mirror       | "Mirror"      | 30          | 32
  tiles        | "Large tiles" | 15          | 16
  small_tiles  | "Small tiles" | 10          | 8
  stripes      | "Stripes"     | 30          | 0
}

pub data Brush { is_tying: Bool = true, is_broad: Bool = true, fold: Fold = :tiles }

pub data Touch { column: Column, bundle: Bundle }

// The touch at a point on the skein, where x runs from 0.0 to 1.0 across it and y down it.
pub fn Touch.at(x: F64, y: F64) -> Touch {
  Touch {
    column: (x * F64(skein.columns)).to_int_clamped(0, skein.columns - 1),
    bundle: ((1.0 - y) * F64(skein.bundles)).to_int_clamped(0, skein.bundles - 1),
  }
}

// It stops at the skein's edges.
pub fn Touch.moved(self, right: Int, up: Int) -> Touch {
  Touch {
    column: (@column + right).clamp(0, skein.columns - 1),
    bundle: (@bundle + up).clamp(0, skein.bundles - 1),
  }
}

// Two spots lie on each other in the folded skein if this is the same for both.
fn Fold.layer(self, column: Int, bundle: Int) -> (Int, Int) {
  (bounce(column, @across), if @up == 0 { 0 } else { bounce(bundle, @up) })
}

// The spots under a stroke, which is straight from one touch to the next.
pub fn Brush.covers(self, from: Touch, to: Touch) -> List<Spot> {
  var layers = Set<(Int, Int)>()
  steps = max((to.column - from.column).abs(), (to.bundle - from.bundle).abs())
  for step in 0..=steps {
    column = from.column + (to.column - from.column) * step / max(steps, 1)
    bundle = from.bundle + (to.bundle - from.bundle) * step / max(steps, 1)
    for (right, up) in @tip() {
      if 0 <= column + right < skein.columns and bundle + up >= 0 {
        layers.add(@fold.layer(column + right, bundle + up))
      }
    }
  }

  var spots = List<Spot>()
  for spot in 0..skein.spot_count {
    if layers.has(@fold.layer(spot % skein.columns, spot / skein.columns)) { spots.push(spot) }
  }

  spots
}

fn Brush.tip(self) -> List<(Int, Int)> {
  if @is_broad { [(-1, 0), (0, 0), (1, 0), (-1, -1), (0, -1), (1, -1)] } else { [(0, 0)] }
}
