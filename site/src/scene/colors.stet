// What the dyes look like.
import shading { Rgb, srgb }
import ../craft/dye { Dye, Shade }

const palette: List<Rgb> = List.filled_by(256, shade => mix_dyes(u8(shade)))

pub fn of_shade(shade: Shade) -> Rgb { palette[shade] }

pub fn css(color: Rgb) -> Text {
  shown = color.to_srgb() * 255.0
  "rgb({shown.r.round()} {shown.g.round()} {shown.b.round()})"
}

// Multiplying two strong colors gives mud, so the first dips are mixed by eye. Walnut, and any
// further dip, then darkens that as a filter would.
fn mix_dyes(shade: Shade) -> Rgb {
  var color = srgb(first_dips(has(shade, :marigold), has(shade, :madder), has(shade, :indigo)))
  for bath in Dye.all {
    already_mixed = if bath == :walnut { 0 } else { 1 }
    for _ in already_mixed..dye.dips(shade, bath) { color = color * srgb(deepening(bath)) }
  }

  color
}

fn has(shade: Shade, bath: Dye) -> Bool { dye.dips(shade, bath) > 0 }

table first_dips(marigold: Bool, madder: Bool, indigo: Bool) -> u32 {
  false | false | false => 0xf6ecd6
  true  | false | false => 0xf0b53a
  false | true  | false => 0xb82c38
  false | false | true  => 0x3c76b0
  true  | true  | false => 0xec6a22
  true  | false | true  => 0x2c7c5e
  false | true  | true  => 0x3f2148
  true  | true  | true  => 0x33241f
}

table deepening(bath: Dye) -> u32 {
  :marigold => 0xf5d490
  :madder   => 0xbc8ca4
  :indigo   => 0x6a6a98
  :walnut   => 0xa47c58
}
