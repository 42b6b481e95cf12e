// The teacher's patterns. A motif is drawn with one letter for each spot, and only as much of it as
// its symmetry leaves to be said.
import random
import ./dye { Shade, shade_of }
import ./recipe { Picture }
import ./skein

pub table Pattern | label: Str {
  stars           | "Stars"
  stripes         | "Stripes"
  pomegranates    | "Pomegranates"
  wells           | "Wells"
  lozenges        | "Lozenges"
  fish            | "Fish"
  flames          | "Flames"
  surprise        | "Surprise"
}

// Only the surprise depends on the seed.
pub fn Pattern.picture(self, seed: u32) -> Picture {
  match self {
    :stars => quartered(star)
    :stripes => Picture.paint((column, _) => ink(stripe[bounce(column, 30)]))
    :pomegranates => Picture.paint((column, bundle) => {
      ink(pomegranate[skein.bundles - 1 - bundle][bounce(column, 15)])
    })
    :wells => quartered(well)
    :lozenges => Picture.paint((column, bundle) => {
      ink(lozenge_rings[bounce(column, 10) + bounce(bundle, 16)])
    })
    :fish => Picture.paint((column, bundle) => {
      along = if bundle < 16 { column } else { 75 - column }
      ink(fish[15 - bundle % 16][along % 30])
    })
    :flames => Picture.paint((column, bundle) => {
      ink(flame_bands[(bundle + bounce(column, 10) * 3 / 2) % skein.bundles])
    })
    :surprise => surprise(seed)
  }
}

table ink(letter: u8) -> Shade {
  'y'  => shade_of([:marigold])
  'r'  => shade_of([:madder])
  'o'  => shade_of([:marigold, :madder])
  'b'  => shade_of([:indigo])
  'n'  => shade_of([:indigo, :indigo])
  'g'  => shade_of([:marigold, :indigo])
  'p'  => shade_of([:madder, :indigo])
  'm'  => shade_of([:madder, :walnut])
  else => dye.undyed
}

// Counts from 0 up to `far` and back down, over and over.
pub fn bounce(steps: Int, far: Int) -> Int { far - (steps % (2 * far) - far).abs() }

// Mirrors a motif both ways, about its edges.
fn quartered(motif: [Str]) -> Picture {
  Picture.paint((column, bundle) => {
    line = motif[bounce(bundle, motif.size - 1)]
    ink(line[bounce(column, line.size - 1)])
  })
}

// Rings of chance colors and widths, round a shape that's part diamond and part cross.
fn surprise(seed: u32) -> Picture {
  var rng = random.new(u64(seed))
  palette = palettes[rng.below(palettes.size)]
  var rings = List<Shade>(), color = 0
  while rings.size < 50 {
    // Every other ring is the ground, which is the palette's first color.
    color = if color == 0 { 1 + rng.below(palette.size - 1) } else { 0 }
    rings.grow_by(3 + rng.below(3), ink(palette[color]))
  }

  (across, up) = ([10, 15, 15, 30][rng.below(4)], [8, 16, 16][rng.below(3)])
  (pinch, stair) = (rng.below(3), 1 + rng.below(3))
  Picture.paint((column, bundle) => {
    (x, y) = (bounce(column, across), bounce(bundle, up) / stair * stair)
    rings[(x + y + min(x, y) * pinch / 2) % rings.size]
  })
}

const palettes: [Str; _] = ["n.by", "r.yp", "py.o", "gy.r", "m.yo", ".brn", "yrpg"]

const stripe = "yyyy..rrrrrrrrppppp..bbbbbggggg"
const lozenge_rings = "yyoo..ppppyyggg..ppppoooyyy"
const flame_bands = "ppppp..rrrrooyyyy..gggggbbb..rrr"

// A quarter of an eight-pointed star, whose center is at the top left.
const star: [Str; _] = [
  "yyyyppppppprrrrr",
  "yyypp....ppprrrr",
  "yypp......ppprrr",
  "ppppp......ppprr",
  "pp..pp......pppr",
  "pp...pp......ppr",
  "pp....pppppppppr",
  "pp.....pprrrrrrr",
  "ppp....pprrrrr..",
  "rppp...pprrrr..g",
  "rrppp..pprr..ggg",
  "rrrppp.ppr..gggg",
  "rrrrppppp..gggyy",
  "rrrrrrrr..gggyyy",
  "rrrrrr..ggggyyrr",
  "rrrrr..gggyyyrrr",
  "rrr..ggggyyyrrrr",
]

// A quarter of a well curb, the crossed beams of Japanese kasuri.
const well: [Str; _] = [
  "bbnn...nnnnnnnnn",
  "bnnn...nnnnnnnnn",
  "nnnn...nnnnnnnnn",
  "...........nnnnn",
  "...........nnnnn",
  "nnnn...nnnnnnnnn",
  "nnnn...nnnnnnnnn",
  "nnnn...nnnnnnnnn",
  "nnnnnnnnnnnnnnbb",
  "nnnnnnnnnnnnnnbb",
  "nnnnnnnnnnnnbbnn",
  "nnnnnnnnnnnnbbnn",
  "nnnnnnnnnnbbnnnn",
  "nnnnnnnnnnbbnn..",
  "nnnnnnnnbbnnnn..",
  "nnnnnnnnbbnn....",
  "nnnnnnbbnnnn....",
]

// The right half of a pomegranate on its stem, and the left half of the next.
const pomegranate: [Str; _] = [
  "rr..rr........gg",
  "rr..rr...gg...gg",
  "rrrrrr...gggg.gg",
  "rrrr......gggggg",
  "rrrrrr......gggg",
  "rrrrrrrr......gg",
  "rrrrrrrrr.....gg",
  "yyyyrrrrrr....gg",
  "yyyyyyrrrrr.....",
  "ppyyyyyrrrr.....",
  "ppppyyyrrrr...pp",
  "ppppyyyrrrr..ppp",
  "ppyyyyyrrrr...pp",
  "yyyyyyrrrr......",
  "yyyrrrrrr.......",
  "rrrrrrr.........",
  "gg........pp..pp",
  "gg...gg...pp..pp",
  "gg.gggg...pppppp",
  "gggggg......pppp",
  "gggg......pppppp",
  "gg......pppppppp",
  "gg.....ppppppppp",
  "gg....ppppppoooo",
  ".....pppppoooooo",
  ".....ppppoooooyy",
  "rr...ppppoooyyyy",
  "rrr..ppppoooyyyy",
  "rr...ppppoooooyy",
  "......ppppoooooo",
  ".......ppppppooo",
  ".........ppppppp",
]

// One fish, above a wave.
const fish: [Str; _] = [
  "nnnnnnnnnnnnnnnnnnnnnnnnnnnnnn",
  "nnnnnnnnnnnnyyyyynnnnnnnnnnnnn",
  "nnnnnnnnnnyyyyynnnnnnnnnnnnnnn",
  "nnnnnnn...oooooo.nnnnnnnnooonn",
  "nnnn......ooo..ooo.nnnnoooonnn",
  "nn..nn.....ooo..ooo..nooooonnn",
  "n...nn.....ooo..ooo..ooooonnnn",
  "n..........ooo..ooo..ooooonnnn",
  "nn.........ooo..ooo..nooooonnn",
  "nnnn......ooo..ooo.nnnnoooonnn",
  "nnnnnnn...oooooo.nnnnnnnnooonn",
  "nnnnnnnnnnnyyyynnnnnnnnnnnnnnn",
  "nnnnnnnnnnnnnnnnnnnnnnnnnnnnnn",
  "nnnbbbbnnnnnnbbbbnnnnnnbbbbnnn",
  "bbbbnnbbbbbbbbnnbbbbbbbbnnbbbb",
  "nnnnnnnnnnnnnnnnnnnnnnnnnnnnnn",
]
