// The style sheet lays out the workshop, with an empty element for each thing in it. A Stage lets
// that thing be drawn in its own units, wherever its element has ended up.
import graphics as g
import shading { Camera2d, Vec2, mix, smoothstep, vec2 }

// `left`, `right` and `bottom` are the element's edges, and `pixel` is the size of one, all in the
// stage's units.
pub data Stage {
  camera: Camera2d,
  left: F32,
  right: F32,
  bottom: F32,
  pixel: F32,
  canvas_width: Size,
  canvas_height: Size,
}

// `uv` runs from (0, 0) to (1, 1) across the element.
pub fn Stage.point_at(self, uv: Vec2) -> Vec2 { vec2(mix(@left, @right, uv.x), @bottom * uv.y) }

// Where a point of another stage is in this one.
pub fn Stage.point_from(self, other: Stage, at: Vec2) -> Vec2 {
  @camera.top_left + (at - other.camera.top_left) / other.pixel * @pixel
}

// Draws only the part of something that's above `y`.
pub fn Stage.draw_above(self, edit pass: g.RenderPass, y: F32, draw: fn(edit g.RenderPass)) {
  rows = ((y - @camera.top_left.y) / @pixel).to_int_clamped(0, @canvas_height)
  pass.set_scissor(0, 0, @canvas_width, rows)
  draw(edit pass)
  pass.set_scissor(0, 0, @canvas_width, @canvas_height)
}

// How much of a pixel a shape covers, if the pixel's center is this far outside it.
pub fn coverage(outside: F32, pixel: F32) -> F32 { smoothstep(0.7 * pixel, -0.7 * pixel, outside) }

// How far a point is outside a box that's centered on the origin, and has rounded corners.
pub fn outside_box(at: Vec2, half: Vec2, rounding: F32) -> F32 {
  (x, y) = (at.x.abs() - half.x + rounding, at.y.abs() - half.y + rounding)
  vec2(max(x, 0.0), max(y, 0.0)).length() + min(max(x, y), 0.0) - rounding
}
