// The skein on its frame: bundles of thread, pinched by wraps of raffia.
import gpu
import graphics as g
import math { pi }
import shading as s { Quad, Rgb, Rgba, Vec2, noise, smoothstep, vec2 }
import ../craft/skein
import ./stage { Stage, coverage }

// In ends, as on the loom.
const spot_size = vec2(3.0, 4.0)
pub const size = vec2(F32(skein.columns) * 3.0, F32(skein.bundles) * 4.0)

const raffia: Rgb = s.srgb(0xb58d55)

// `tied` and `aimed_at` are 0.0 or 1.0, so that they can be blended between spots.
pub data SpotLook { color: Rgb, tied: F32, aimed_at: F32 }

// `corner` is the skein's top left.
pub fn draw(edit pass: g.RenderPass, place: Stage, corner: Vec2, looks: [SpotLook], wetness: F32) {
  spots = gpu.Buffer.of(looks)
  area = Quad.rectangle(corner + size / 2.0, size, 0.0)
  pass.draw_quads(
    gpu.Buffer.of([area]),
    :premultiplied,
    quad => quad,
    (pixel, _) => {
      at = pixel.position_2d() - corner
      color_at(spots.items(), vec2(at.x, size.y - at.y) / spot_size, wetness, place.pixel)
    },
  )
}

fn look_at(spots: [SpotLook], x: F32, y: F32) -> SpotLook {
  spots[
    skein.spot_at(x.to_int_clamped(0, skein.columns - 1), y.to_int_clamped(0, skein.bundles - 1))
  ]
}

// `at` is in columns and bundles.
fn color_at(spots: [SpotLook], at: Vec2, wetness: F32, pixel: F32) -> Rgba {
  here = look_at(spots, at.x, at.y)
  (left, right) = (look_at(spots, at.x - 0.5, at.y), look_at(spots, at.x + 0.5, at.y))
  pinch = s.mix(left.tied, right.tied, smoothstep(0.0, 1.0, s.fract(at.x - 0.5)))
  half_height = s.mix(0.48, 0.36, pinch)
  across = (0.5 - s.fract(at.y)) / half_height
  covered = coverage((across.abs() - 1.0) * half_height * spot_size.y, pixel)

  fibers = noise(vec2(at.x * 0.12, s.floor(at.y) * 9.0 + across * 2.2))
  dyed = if here.tied > 0.0 {
    here.color
  } else {
    look_at(spots, at.x + (fibers - 0.5) * 0.6, at.y).color
  }

  gloss = smoothstep(0.5, 0.0, (across + 0.35).abs()) * fibers * fibers * wetness * 0.22
  thread_color = dyed * ((0.8 + fibers * 0.35) * (1.0 - wetness * 0.3)) + s.gray(gloss)

  // The wraps are drawn a little apart, so that the dyer can see what color they're saving.
  wrap = smoothstep(-0.75, -0.25, s.sin((at.x + across * 0.16) * 2.0 * pi - 1.2)) * here.tied
  wrap_color = raffia * (0.75 + 0.3 * s.sin((at.x + across * 0.16) * 2.0 * pi - 0.7))
  roundness = 1.0 - (across + 0.25).powi(2) * 0.33
  color = thread_color.mix(wrap_color, wrap).mix(s.srgb(0x30e0d0), here.aimed_at * 0.6) * roundness
  (color * covered).with_alpha(s.mix(0.6, 1.0, covered))
}
