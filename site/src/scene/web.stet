// The warp that's stretched on the loom, and the cloth that grows down from it. Weavers call the
// two together the web, and the line where they meet the fell.
import gpu
import graphics as g
import shading as s { Quad, noise, smoothstep, vec2 }
import ../craft/loom
import ./cloth_map { ClothMap }
import ./stage { Stage }
import ./weave { row_height }

pub const top: F32 = 16.0
pub const fell: F32 = 80.0
pub const full_width = F32(loom.widest)

// Enough rows to fill the warp above the fell.
pub const forecast_rows = 50

// The cloth leaves round a roller at the bottom.
pub const roller_radius: F32 = 9.0

pub fn roller_y(place: Stage) -> F32 { place.bottom - roller_radius - 8.0 }

// The age of the cloth at this height. The cloth moves down by one row while each row is laid.
pub fn age_at(y: F32, progress: F32) -> F32 { (y - fell) / row_height + 1.0 - progress }

// The whole web, with room for the loops at its edges.
fn area(place: Stage) -> gpu.Buffer<Quad> {
  bottom = roller_y(place) + roller_radius
  center = vec2(full_width, top + bottom) / 2.0
  gpu.Buffer.of([Quad.rectangle(center, vec2(full_width + 24.0, bottom - top), 0.0)])
}

// The ends are too close for most screens to part them, so only every other one is drawn.
pub fn draw_warp(edit pass: g.RenderPass, place: Stage) {
  roller = roller_y(place)
  pass.draw_quads(
    area(place),
    :alpha,
    quad => quad,
    (pixel, _) => {
      at = pixel.position_2d()
      if not (0.0 <= at.x <= full_width) { return none }
      warp = weave.bare_warp(at, 2.0, place.pixel)
      (warp.rgb() * light_on_roller(at.y - roller)).with_alpha(warp.a * 0.7)
    },
  )
}

// The rows that are still to come, as a ghost on the bare warp.
pub fn draw_forecast(
  edit pass: g.RenderPass,
  place: Stage,
  map: ClothMap,
  progress: F32,
  strength: F32,
) {
  ring = map.ring()
  pass.draw_quads(
    area(place),
    :alpha,
    quad => quad,
    (pixel, _) => {
      at = pixel.position_2d()
      age = age_at(at.y, progress)
      row = map.row(ring, age)
      if age >= 1.0 or not (0.0 <= at.x <= row.width) { return none }
      map.cell(row, at.x).with_alpha(strength * (0.12 + 0.3 * smoothstep(top, fell, at.y)))
    },
  )
}

// `laid` is how far the newest row has come from its own edge, in ends.
pub fn draw_cloth(edit pass: g.RenderPass, place: Stage, map: ClothMap, progress: F32, laid: F32) {
  (ring, roller) = (map.ring(), roller_y(place))
  pass.draw_quads(
    area(place),
    :premultiplied,
    quad => quad,
    (pixel, _) => {
      at = pixel.position_2d()
      y = min(at.y, roller) + s.saturate((at.y - roller) / roller_radius).asin() * roller_radius

      // Cloth is never quite flat, except where it has just been beaten in.
      ripple = (noise(vec2(at.x * 0.03, y * 0.02)) - 0.5) * smoothstep(fell, fell + 40.0, y)
      age = age_at(y + ripple * 1.6, progress)
      row = map.row(ring, age)
      from_start = if row.heading > 0.0 { at.x } else { row.width - at.x }
      if row.width == 0.0 or age < 0.0 or (age < 1.0 and from_start > laid) { return none }

      weft = weave.color_at(map, ring, at.x, age, place.pixel)
      light = light_on_roller(at.y - roller) * (1.0 + ripple * 0.3)
      shadow = smoothstep(7.0, 0.0, at.x - row.width) * s.step(0.0, at.x) * s.saturate(age - 1.0)
      (weft.rgb() * (weft.a * light)).with_alpha(max(weft.a, shadow * 0.55))
    },
  )
}

// The web catches the light where it meets the roller, and then curves away into shadow.
fn light_on_roller(below_axle: F32) -> F32 {
  1.0
    - s.saturate(below_axle / roller_radius).powi(2) * 0.85
    + smoothstep(9.0, 0.0, (below_axle + 2.0).abs()) * 0.15
}
