// How to get a picture onto a skein: which baths to use, and what to tie off before each.
import json { Json }
import ./dye { Dye, Shade }
import ./skein { Bundle, Column, Skein, Spot }

// The shade that's wanted at each spot.
pub type Picture { pub readonly shades: List<Shade> } where shades.size == skein.spot_count
pub Picture is Json

pub fn Picture.paint(shade_at: fn(Column, Bundle) -> Shade) -> Picture {
  Picture {
    shades: List.filled_by(
      skein.spot_count,
      spot => shade_at(spot % skein.columns, spot / skein.columns),
    ),
  }
}

// `depth` is 1 for the first dip in this dye, 2 for the second, and so on.
pub data Bath { color: Dye, depth: Int }

// The baths that the picture needs, from the lightest dye to the darkest.
pub fn Picture.baths(self) -> List<Bath> {
  var baths = List<Bath>()
  for color in Dye.all {
    for depth in 1..=dye.deepest {
      if @shades.any(shade => dye.dips(shade, color) >= depth) { baths.push(Bath { color, depth }) }
    }
  }

  baths
}

pub fn Picture.needs_tie(self, spot: Spot, bath: Bath) -> Bool {
  dye.dips(@shades[spot], bath.color) < bath.depth
}

pub fn Picture.tie_for(self, edit work: Skein, bath: Bath) {
  for spot in 0..skein.spot_count { work.set_tie(spot, @needs_tie(spot, bath)) }
}

// Ties and dips a fresh skein all at once.
pub fn Picture.dyed(self) -> Skein {
  var work = Skein()
  for bath in @baths() {
    @tie_for(edit work, bath)
    work.dip(bath.color)
  }

  work.cut_ties()
  work
}

test "any picture can be made with nothing but ties and dips" (shades: List<Shade>) {
  picture = Picture.paint((column, bundle) => shades.get((column + bundle) % 40) else dye.undyed)
  expect picture.dyed().shades == picture.shades
}

test "a picture takes no more baths than it needs" {
  green = dye.shade_of([:indigo, :marigold, :indigo])
  expect Picture.paint((column, _) => if column < 9 { green } else { dye.undyed }).baths() == [
    Bath { color: :marigold, depth: 1 },
    Bath { color: :indigo, depth: 1 },
    Bath { color: :indigo, depth: 2 },
  ]
}
