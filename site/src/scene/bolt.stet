// All the cloth so far, hung up small beside the loom with its newest row at the top. Slow drifts
// show here as diamonds that are too long to fit on the loom.
import gpu
import graphics as g
import math
import shading as s { Quad, Rgba, sin, smoothstep, vec2 }
import ./cloth_map { ClothMap, Ring }
import ./stage { Stage, coverage }
import ./timber { Beam }
import ./weave { row_height }
import ./web { full_width }

pub const left: F32 = -20.0
pub const right = full_width + 20.0
const top: F32 = 30.0

pub fn age_at(y: F32, progress: F32) -> F32 { (y - top) / row_height + 1.0 - progress }

pub fn draw(edit pass: g.RenderPass, place: Stage, map: ClothMap, progress: F32, time: F32) {
  pass.camera = place.camera
  ring = map.ring()
  bottom = min(place.bottom - 24.0, top + ring.kept * row_height)
  area = Quad.rectangle(
    vec2(full_width + 20.0, top + bottom) / 2.0,
    vec2(full_width + 60.0, bottom - top),
    0.0,
  )
  pass.draw_quads(
    gpu.Buffer.of([area]),
    :premultiplied,
    quad => quad,
    (pixel, _) => {
      at = pixel.position_2d()

      // It's held at both ends, and stirs a little in between.
      slack = sin((at.y - top) / (bottom - top) * math.pi)
      wave = at.y * 0.009 - time * 0.7
      x = at.x - sin(wave) * 4.0 * slack
      fold = 0.92 + sin(x * 0.045 + sin(wave * 0.6) * 2.0) * 0.16 * slack
      color = from_afar(map, ring, x, age_at(at.y, progress), place.pixel)
      width = map.row(ring, age_at(at.y - 8.0, progress)).width
      shadow = smoothstep(22.0, 0.0, x - width) * s.step(0.0, x) * 0.5
      (color.rgb() * fold).with_alpha(max(color.a, shadow))
    },
  )
  timber.draw(edit pass, place, [rod(top - 4.0), rod(bottom + 4.0)])
}

fn rod(y: F32) -> Beam {
  Beam {
    from: vec2(left, y),
    to: vec2(right, y),
    radius: 9.0,
    color: timber.bamboo,
    roundness: 1.0,
  }
}

// Rows are smaller than pixels here. These weights give odd and even rows an equal share, so that
// a plaid blends as it would across a room, and doesn't flicker.
fn from_afar(map: ClothMap, ring: Ring, x: F32, age: F32, pixel: F32) -> Rgba {
  var sum = s.transparent
  for k in 0..4 {
    center = s.floor(age - 1.5) + F32(k) + 0.5
    row = map.row(ring, max(center, 0.0))
    weight = (0.5 - (center - age).abs() * 0.25) * coverage(max(-x, x - row.width), pixel)
    both = map.cell(row, x - pixel * 0.3) + map.cell(row, x + pixel * 0.3)
    sum += (both * 0.44).opaque() * weight
  }

  sum
}
