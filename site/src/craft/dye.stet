// The four dyes, and what a piece of thread remembers of them.

pub table Dye | label: Str {
  marigold    | "Marigold"
  madder      | "Madder"
  indigo      | "Indigo"
  walnut      | "Walnut"
}

// After this many dips, the thread can hold no more of a dye.
pub const deepest = 3

// A shade counts the dips in each dye, in two bits apiece. It's a byte, since measuring a thread's
// repeats compares millions of them.
pub type Shade = u8

pub const undyed: Shade = 0

pub fn dips(shade: Shade, dye: Dye) -> Int { Int(shade) / place_value(dye) % 4 }

table place_value(dye: Dye) -> Int {
  :marigold => 1
  :madder   => 4
  :indigo   => 16
  :walnut   => 64
}

// The rules for dyeing are all stated in `dips`. This makes sure that it counts from none, and that
// a shade has nothing in it besides.
pub proof fn dips_tell_the_shade(shade: Shade, other: Shade) {
  claim every bath: Dye { dips(undyed, bath) == 0 and 0 <= dips(shade, bath) <= 3 }
  claim (shade == other) == every bath: Dye { dips(shade, bath) == dips(other, bath) }
}

// The shade after one more dip.
pub fn dipped(shade: Shade, bath: Dye) -> Shade {
  claim dips(result, bath) == min(dips(shade, bath) + 1, 3)
  claim every other: Dye { other == bath or dips(result, other) == dips(shade, other) }

  if dips(shade, bath) == deepest { shade } else { u8(Int(shade) + place_value(bath)) }
}

// The shade that undyed thread has after these baths.
pub fn shade_of(baths: [Dye]) -> Shade {
  var shade = undyed
  for bath in baths { shade = dipped(shade, bath) }
  shade
}

expect Dye.all.map(dye => dips(shade_of([:indigo, :madder, :indigo]), dye)) == [0, 1, 2, 0]
expect shade_of([:madder, :madder, :madder, :madder]) == shade_of([:madder, :madder, :madder])
