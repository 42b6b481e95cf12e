fn touched(fold: Fold, from: Touch, to: Touch) -> List<(Int, Int)> {
  Brush { fold, is_broad: false }.covers(from, to).map(spot => (spot % 61, spot / 61))
}

test "each fold repeats a touch in its own way" {
  at = Touch { column: 4, bundle: 3 }
  expect touched(:unfolded, at, at) == [(4, 3)]
  expect touched(:mirror, at, at) == [(4, 3), (56, 3)]
  expect touched(:tiles, at, at)
    == [(4, 3), (26, 3), (34, 3), (56, 3), (4, 29), (26, 29), (34, 29), (56, 29)]
  expect touched(:small_tiles, at, at).size == 6 * 4
  expect touched(:stripes, at, at).size == 2 * 32
}

test "a quick stroke leaves no gaps" {
  expect touched(:unfolded, Touch { column: 2, bundle: 0 }, Touch { column: 6, bundle: 2 })
    == [(2, 0), (3, 0), (4, 1), (5, 1), (6, 2)]
}

test "any stroke covers both of its ends" (brush: Brush, from: Touch, to: Touch) {
  spots = brush.covers(from, to)
  expect spots.has(skein.spot_at(from.column, from.bundle))
  expect spots.has(skein.spot_at(to.column, to.bundle))
}

expect Touch.at(0.0, 1.0) == Touch { column: 0, bundle: 0 }
expect Touch.at(1.5, -0.5) == Touch { column: 60, bundle: 31 }
expect Touch { column: 60, bundle: 0 }.moved(1, -1) == Touch { column: 60, bundle: 0 }
