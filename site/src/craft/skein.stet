// The thread while it's stretched on the tying frame. It's wound back and forth between two posts,
// and neighboring passes are gathered into bundles. A spot is as much of a bundle as one tie
// covers.
import json { Json }
import ./dye { Dye, Shade }

// The first and last columns are where the thread turns round the posts.
pub const columns = 61

// The bundles are counted from the bottom, which is the end that's woven first.
pub const bundles = 32
pub const spot_count = columns * bundles

pub type Column = Int where 0 <= it < columns
pub type Bundle = Int where 0 <= it < bundles
pub type Spot = Int where 0 <= it < spot_count

pub fn spot_at(column: Column, bundle: Bundle) -> Spot {
  claim result % columns == column and result / columns == bundle

  bundle * columns + column
}

// Other modules can't write the shades, so a dip is the only way to change one.
pub type Skein { pub readonly shades: List<Shade>, pub readonly ties: List<Bool> }
  where shades.size == spot_count and ties.size == spot_count

pub Skein is Json

pub fn Skein.new() -> Skein {
  claim result.shades.all(shade => shade == dye.undyed) and not result.ties.has(true)

  Skein { shades: List.filled(spot_count, dye.undyed), ties: List.filled(spot_count, false) }
}

pub fn Skein.set_tie(edit self, spot: Spot, is_tied: Bool) {
  claim @ties[spot] == is_tied and @shades == old @shades
  claim every other in 0..spot_count { other == spot or @ties[other] == (old @ties)[other] }

  @ties[spot] = is_tied
}

pub fn Skein.cut_ties(edit self) {
  claim not @ties.has(true) and @shades == old @shades

  @ties = List.filled(spot_count, false)
}

pub fn Skein.dip(edit self, bath: Dye) {
  // Bound stretches take no dye from the bath, and all the others take one dip of it.
  claim every spot in 0..spot_count {
    before = (old @shades)[spot]
    @shades[spot] == (if @ties[spot] { before } else { dye.dipped(before, bath) })
  }

  // No bath loosens a tie, or washes out what an earlier one left.
  claim @ties == old @ties
  claim every spot in 0..spot_count {
    every kept: Dye {
      dye.dips(@shades[spot], kept) >= dye.dips((old @shades)[spot], kept)
    }
  }

  @shades = List.filled_by(spot_count, spot => {
    if @ties[spot] { @shades[spot] } else { dye.dipped(@shades[spot], bath) }
  })
}
