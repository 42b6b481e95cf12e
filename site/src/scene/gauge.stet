// The scale along the loom's top beam, and the colored warp threads that hang from it: one at each
// marked width, and one at the width that's chosen.
import graphics as g
import shading { Rgb, srgb, vec2 }
import ../craft/loom
import ../craft/repeats { Mark }
import ./cords { Piece }
import ./stage { Stage }
import ./web { fell }

const solid_color: Rgb = srgb(0xf5c04a)
const plaid_color: Rgb = srgb(0x6cb4f0)
const chosen_color: Rgb = srgb(0xff4a3c)
const burnt: Rgb = srgb(0x2a160a)

// These go behind the cloth, which is woven over them.
pub fn draw_threads(edit pass: g.RenderPass, place: Stage, marks: [Mark], width: loom.Width) {
  var threads = marks.map(mark => {
    color = if mark.rows == 2 { solid_color } else { plaid_color }
    upright(mark.width, web.top, web.roller_y(place) + 6.0, 0.45, color)
  })

  threads.push(upright(width, web.top, fell, 0.7, chosen_color))
  cords.draw(edit pass, place, threads)
}

pub fn draw_scale(edit pass: g.RenderPass, place: Stage) {
  var ticks = List<Piece>()
  for width in loom.narrowest..=loom.widest by 3 {
    length: F32 = if (width - loom.narrowest) % 15 == 0 { 7.0 } else { 3.5 }
    ticks.push(upright(width, 18.0 - length, 18.0, 0.25, burnt))
  }

  cords.draw(edit pass, place, ticks)
}

fn upright(x: Int, top: F32, bottom: F32, radius: F32, color: Rgb) -> Piece {
  Piece { from: vec2(F32(x), top), to: vec2(F32(x), bottom), radius, color }
}
