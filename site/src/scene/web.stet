// The warp that's stretched on the loom, and the cloth that grows down from it. Weavers call the
// two together the web, and the line where they meet the fell.
import gpu
import graphics as g
import shading as s { Quad, Rgba, Vec2, noise, smoothstep, vec2 }
import ../craft/loom
import ./cloth_map { ClothMap }
import ./stage { Stage, coverage }
import ./weave { row_height }

pub const top: F32 = 16.0
pub const fell: F32 = 80.0
pub const full_width = F32(loom.widest)

// The cloth leaves round a roller at the bottom.
pub const roller_radius: F32 = 9.0

pub fn roller_y(place: Stage) -> F32 { place.bottom - roller_radius - 8.0 }

// The age of the cloth at this height. The cloth moves down by one row while each row is laid.
pub fn age_at(y: F32, progress: F32) -> F32 { (y - fell) / row_height + 1.0 - progress }

// `laid` is how far the newest row has come from its own edge, in ends.
pub fn draw(edit pass: g.RenderPass, place: Stage, map: ClothMap, progress: F32, laid: F32) {
  (ring, roller) = (map.ring(), roller_y(place))
  bottom = roller + roller_radius
  area =
    Quad.rectangle(vec2(full_width, top + bottom) / 2.0, vec2(full_width + 20.0, bottom - top), 0.0)
  pass.draw_quads(
    gpu.Buffer.of([area]),
    :premultiplied,
    quad => quad,
    (pixel, _) => {
      at = pixel.position_2d()

      // On the roller, the web curves away from the light.
      curve = s.saturate((at.y - roller) / roller_radius)
      y = min(at.y, roller) + curve.asin() * roller_radius
      light = 1.0 - curve * curve * 0.85 + smoothstep(9.0, 0.0, (at.y - roller + 2.0).abs()) * 0.15

      // Cloth is never quite flat, except where it has just been beaten in.
      ripple = (noise(vec2(at.x * 0.03, y * 0.02)) - 0.5) * smoothstep(fell, fell + 40.0, y)
      age = age_at(y + ripple * 1.6, progress)
      row = map.row(ring, age)
      from_start = if row.heading > 0.0 { at.x } else { row.width - at.x }
      is_woven = age >= 1.0 or (age >= 0.0 and 0.0 <= from_start <= laid)
      weft = if is_woven {
        weave.color_at(map, ring, at.x, age, place.pixel)
      } else {
        s.transparent
      }

      behind = warp(at, place.pixel)
      lit = (
        weft.rgb() * (weft.a * (1.0 + ripple * 0.25)) + behind.rgb() * (behind.a * (1.0 - weft.a))
      ) * light
      lit.with_alpha(weft.a + behind.a * (1.0 - weft.a))
    },
  )
}

// The bare warp. Where the ends are too close for the screen to part them, only every other is
// drawn.
fn warp(at: Vec2, pixel: F32) -> Rgba {
  if not (0.0 <= at.x <= full_width) { return s.transparent }
  spacing: F32 = if pixel < 0.25 { 1.0 } else { 2.0 }
  end = s.floor(at.x / spacing)
  wander = (noise(vec2(end * 3.0, at.y * 0.02)) - 0.5) * 0.2
  off_center = (s.fract(at.x / spacing) - 0.5 + wander).abs() * spacing
  shine = 0.5 + noise(vec2(end * 5.0, at.y * 0.015)) * 0.8
  (weave.warp_color * shine).with_alpha(coverage(off_center - 0.16 * spacing, pixel) * 0.75)
}
