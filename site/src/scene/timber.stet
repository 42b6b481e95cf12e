// Wooden beams and poles, and the shadows that they cast on the wall.
import gpu
import graphics as g
import shading as s { Quad, Rgb, Rgba, Vec2, noise, smoothstep, srgb, vec2 }
import ./stage { Stage, coverage, outside_box }

pub const teak: Rgb = srgb(0x8a5732)
pub const dark_teak: Rgb = srgb(0x63391f)
pub const bamboo: Rgb = srgb(0xc09a5a)

// `roundness` is 0.0 for a plank, and 1.0 for a pole.
pub data Beam { from: Vec2, to: Vec2, radius: F32, color: Rgb = teak, roundness: F32 = 0.0 }

const shadow_offset = vec2(2.5, 3.5)
const shadow_blur: F32 = 4.0

pub fn draw(edit pass: g.RenderPass, place: Stage, beams: [Beam]) {
  pass.draw_quads(
    gpu.Buffer.of(beams),
    :premultiplied,
    beam => Quad.stroke(beam.from, beam.to, beam.radius + 8.0),
    (pixel, beam) => {
      at = pixel.position_2d()
      shadow = smoothstep(shadow_blur, -shadow_blur, beam.outside(at - shadow_offset)) * 0.6
      covered = coverage(beam.outside(at), place.pixel)
      (beam.surface(at) * covered).with_alpha(s.mix(shadow, 1.0, covered))
    },
  )
}

// A point as x along the grain and y across it, away from the light, from the beam's middle.
fn Beam.local(self, at: Vec2) -> Vec2 {
  (along, offset) = ((@to - @from).normalize_or_zero(), at - @from.mix(@to, 0.5))
  across = along.perpendicular()
  vec2(offset.dot(along), offset.dot(if across.x + across.y < 0.0 { -across } else { across }))
}

fn Beam.outside(self, at: Vec2) -> F32 {
  half = vec2((@to - @from).length() / 2.0, @radius)
  outside_box(@local(at), half, min(@radius, 1.6))
}

fn Beam.surface(self, at: Vec2) -> Rgb {
  on_wood = @local(at) + vec2(@radius * 91.0, @radius * 17.0)
  rings = noise(vec2(on_wood.x * 0.018, on_wood.y * 0.22)) * 9.0
  pores = noise(vec2(on_wood.x * 0.12, on_wood.y * 2.2))
  grain = 0.72 + 0.12 * s.sin(rings * 4.0) + 0.3 * pores + rings * 0.02

  // The light comes from the top left, and catches the worn edges that face it.
  bevel = (@outside(at - vec2(0.5, 0.7)) - @outside(at)) * smoothstep(-1.8, 0.0, @outside(at))
  across = s.clamp(@local(at).y / @radius, -1.0, 1.0)
  pole = 1.25 - (across + 0.35).powi(2) * 0.6
  @color * (grain * s.mix(1.0 + bevel * 0.9, pole, @roundness))
}
