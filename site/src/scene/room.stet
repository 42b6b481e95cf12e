// The workshop's wall, and the sunlight that falls across everything in it.
import graphics as g
import shading as s { Rgb, Vec2, noise, smoothstep, srgb, vec2 }
import ./stage

const plaster: Rgb = srgb(0x2b3238)
const sunlit_plaster: Rgb = srgb(0x66594a)

// The light is soft, so it's painted on a small texture, which spares a large screen most of the
// work.
pub fn paint_wall(edit frame: g.Frame, time: F32) -> g.Texture {
  // The room is measured so that its longer side is 1.0.
  size = vec2(F32(frame.width), F32(frame.height)) / F32(max(frame.width, frame.height))
  frame.render_to_texture(384, 384, s.transparent, (edit pass) => pass.fill(pixel => {
    at = pixel.uv * size
    trowel = noise(at.rotate(vec2(9.0, 5.0))) * 0.2 + noise(at.rotate(vec2(31.0, -40.0))) * 0.1
    vignette = 1.1 - (pixel.uv - vec2(0.45, 0.4)).length_squared() * 1.2
    plaster.mix(sunlit_plaster, sunlight(at, time)) * ((0.68 + trowel) * vignette)
  }))
}

pub fn draw_wall(edit pass: g.RenderPass, wall: g.Texture) {
  pass.fill(pixel => {
    grit = s.random(pixel.column() *% 4099 +% pixel.row())
    pixel.sample(wall, pixel.uv).rgb() * (0.95 + grit * 0.1)
  })
}

// The sun slants in through the panes of a window, past the leaves of a tree outside.
fn sunlight(at: Vec2, time: F32) -> F32 {
  on_window = vec2(at.x - at.y * 0.45 - 0.2, at.y - at.x * 0.22 - 0.19)
  opening = smoothstep(0.03, -0.03, stage.outside_box(on_window, vec2(0.375, 0.27), 0.02))
  in_pane = vec2(s.modulo(on_window.x + 0.075, 0.15), s.modulo(on_window.y + 0.09, 0.18))
  glass = smoothstep(
    0.008,
    -0.008,
    stage.outside_box(in_pane - vec2(0.075, 0.09), vec2(0.066, 0.081), 0.01),
  )
  breeze = vec2(s.sin(time * 0.5), s.sin(time * 0.37)) * 0.3
  leaves = noise(at.rotate(vec2(12.0, -11.0)) + breeze) * 0.55
    + noise(at.rotate(vec2(41.0, 24.0)) - breeze * 2.0) * 0.45
  opening * (0.12 + glass * (0.25 + 0.45 * smoothstep(0.3, 0.7, leaves)))
}
