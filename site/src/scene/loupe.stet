// A magnifying glass, for following single threads through the cloth and round its edges.
import gpu
import graphics as g
import math
import shading as s { Quad, Vec2, smoothstep, vec2 }
import ./bolt
import ./cloth_map { ClothMap }
import ./stage { Stage, coverage }
import ./weave { row_height }
import ./web

// Where the pointer is, from (0, 0) to (1, 1) across the loom's element or the bolt's.
pub type Peek = at_loom(Vec2) | at_bolt(Vec2)

// The glass is at `center` on the loom's stage, and has the cloth at `x` and `age` in its middle.
pub data Loupe { center: Vec2, x: F32, age: F32, power: F32 }

const radius: F32 = 38.0
const rim: F32 = 2.2

// On the loom it lies under the pointer. The bolt is too narrow for that, so it's held alongside.
pub fn Loupe.over(peek: Peek, loom: Stage, hanging: Stage, progress: F32) -> Loupe? {
  match peek {
    :at_loom(uv) => {
      at = loom.point_at(uv)
      is_on_web =
        web.fell - 4.0 < at.y < web.roller_y(loom) and -10.0 < at.x < web.full_width + 10.0
      if not is_on_web { return none }
      Loupe { center: at, x: at.x, age: web.age_at(at.y, progress), power: 3.5 }
    }
    :at_bolt(uv) => {
      at = hanging.point_at(uv)
      edge = loom.point_from(hanging, vec2(bolt.left, at.y))
      center = vec2(edge.x - radius, s.clamp(edge.y, radius, loom.bottom - radius))
      Loupe { center, x: at.x, age: bolt.age_at(at.y, progress), power: 0.8 }
    }
  }
}

pub fn Loupe.draw(self, edit pass: g.RenderPass, place: Stage, map: ClothMap, wall: g.Texture) {
  pass.camera = place.camera
  ring = map.ring()
  pass.draw_quads(
    gpu.Buffer.of([self]),
    :premultiplied,
    glass => Quad.square(glass.center, radius + 14.0),
    (pixel, glass) => {
      offset = pixel.position_2d() - glass.center
      distance = offset.length()
      seen = offset * (1.0 + (distance / radius).powi(6) * 0.12) / glass.power
      age = glass.age + seen.y / row_height
      weft = weave.color_at(map, ring, glass.x + seen.x, age, place.pixel / glass.power)

      // The glass parts every end on the loom, but it's too weak for that beside the bolt.
      at = vec2(glass.x + seen.x, age * row_height)
      warp =
        weave.bare_warp(at, if glass.power > 1.0 { 1.0 } else { 2.0 }, place.pixel / glass.power)
      on_wall = (pixel.position_2d() - place.camera.top_left) / place.camera.size
      behind = pixel.sample(wall, on_wall)
        .rgb()
        .mix(warp.rgb(), if 0.0 <= at.x <= web.full_width { warp.a } else { 0.0 })
      view = behind.mix(weft.rgb(), weft.a * s.step(1.0, age))
        * (1.05 - smoothstep(radius - 7.0, radius, distance) * 0.45)

      bead = s.sin(s.saturate((distance - radius) / rim) * math.pi)
      brass =
        s.srgb(0xd7a544) * ((0.35 + bead * 0.65) * (0.85 - (offset.x + offset.y) / radius * 0.35))
      covered = coverage(distance - radius - rim, place.pixel)
      shadow = smoothstep(radius + 9.0, radius - 2.0, (offset - vec2(2.5, 3.5)).length()) * 0.75
      (brass.mix(view, coverage(distance - radius, place.pixel)) * covered).with_alpha(
        max(covered, shadow)
      )
    },
  )
}
