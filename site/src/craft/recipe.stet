// How to get a picture onto a skein: which baths to use, and what to tie off before each.
import json { Json }
import ./dye { Dye, Shade }
import ./skein { Bundle, Column, Skein, Spot }

// The shade that's wanted at each spot.
pub type Picture { pub readonly shades: List<Shade> } where shades.size == skein.spot_count
pub Picture is Json

pub fn Picture.paint(shade_at: fn(Column, Bundle) -> Shade) -> Picture {
  Picture {
    shades: List.filled_by(
      skein.spot_count,
      spot => shade_at(spot % skein.columns, spot / skein.columns),
    ),
  }
}

// `depth` is 1 for the first dip in this dye, 2 for the second, and so on.
pub data Bath { color: Dye, depth: Int }

// The baths that the picture needs, from the lightest dye to the darkest.
pub fn Picture.baths(self) -> List<Bath> {
  // The dyes come in the jars' order, and each one's baths are numbered from 1.
  claim every at in 1..result.size { Int(result[at - 1].color) <= Int(result[at].color) }
  claim are_numbered(result)
  claim every at, bath in result {
    bath.depth == 1
      or (at > 0 and result[at - 1].color == bath.color and result[at - 1].depth == bath.depth - 1)
  }

  // A dye has as many baths as the most dips that any spot has of it.
  claim every color: Dye {
    every shade in @shades { dye.dips(shade, color) <= baths_of(result, color) }
  }

  claim every bath in result {
    any shade in @shades { dye.dips(shade, bath.color) >= bath.depth }
  }

  var baths = List<Bath>()
  for jar, color in Dye.all {
    invariant every other: Dye {
      if Int(other) >= jar {
        baths_of(baths, other) == 0
      } else {
        every shade in @shades { dye.dips(shade, other) <= baths_of(baths, other) }
      }
    }

    spec earlier = baths
    for depth in 1..=dye.deepest {
      invariant are_numbered(baths) and baths_of(baths, color) < depth
      invariant every other: Dye {
        other == color or baths_of(baths, other) == baths_of(earlier, other)
      }

      invariant every shade in @shades {
        min(dye.dips(shade, color), depth - 1) <= baths_of(baths, color)
      }

      if @shades.any(shade => dye.dips(shade, color) >= depth) { baths.push(Bath { color, depth }) }
    }
  }

  baths
}

spec fn baths_of(baths: [Bath], color: Dye) -> Int { baths.count(bath => bath.color == color) }

spec fn are_numbered(baths: [Bath]) -> Bool {
  every at, bath in baths { bath.depth == baths_of(baths[..at], bath.color) + 1 }
}

// Each spot has taken a dip from each of these baths, until it had enough of that dye.
pub spec fn Picture.is_dyed_by(self, work: Skein, done: [Bath]) -> Bool {
  every spot in 0..skein.spot_count {
    every color: Dye {
      dye.dips(work.shades[spot], color)
        == min(dye.dips(@shades[spot], color), baths_of(done, color))
    }
  }
}

pub fn Picture.needs_tie(self, spot: Spot, bath: Bath) -> Bool {
  dye.dips(@shades[spot], bath.color) < bath.depth
}

pub fn Picture.tie_for(self, edit work: Skein, bath: Bath) {
  claim work.shades == old work.shades
  claim every spot in 0..skein.spot_count { work.ties[spot] == @needs_tie(spot, bath) }

  for spot in 0..skein.spot_count { work.set_tie(spot, @needs_tie(spot, bath)) }
}

// Ties and dips a fresh skein all at once.
pub fn Picture.dyed(self) -> Skein {
  claim result.shades == @shades and not result.ties.has(true)

  var work = Skein()
  baths = @baths()
  for at, bath in baths {
    invariant @is_dyed_by(work, baths[..at])

    @tie_for(edit work, bath)
    work.dip(bath.color)
  }

  work.cut_ties()
  work
}

test "any picture can be made with nothing but ties and dips" (shades: List<Shade>) {
  picture = Picture.paint((column, bundle) => shades.get((column + bundle) % 40) else dye.undyed)
  expect picture.dyed().shades == picture.shades
}

test "a picture takes no more baths than it needs" {
  green = dye.shade_of([:indigo, :marigold, :indigo])
  expect Picture.paint((column, _) => if column < 9 { green } else { dye.undyed }).baths() == [
    Bath { color: :marigold, depth: 1 },
    Bath { color: :indigo, depth: 1 },
    Bath { color: :indigo, depth: 2 },
  ]
}
