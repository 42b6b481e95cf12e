// The style sheet lays out the workshop, with an empty element for each thing in it. A Stage lets
// that thing be drawn in its own units, wherever its element has ended up.
import graphics as g
import shading { Camera2d, Vec2, smoothstep, vec2 }

// `bottom` is the element's lower edge and `pixel` is the size of one, both in the stage's units.
pub data Stage { camera: Camera2d, bottom: F32, pixel: F32 }

// An element's box in the canvas's pixels, and the size of the whole canvas.
pub data Place { corner: Vec2, size: Vec2, canvas: Vec2 }

// A stage whose x runs from `left` to `right` across the place, and whose y is 0 at its top.
pub fn Place.stage(self, left: F32, right: F32) -> Stage {
  pixel = (right - left) / max(@size.x, 1.0)
  Stage {
    camera: Camera2d { top_left: vec2(left, 0.0) - @corner * pixel, size: @canvas * pixel },
    bottom: @size.y * pixel,
    pixel,
  }
}

// Where a point of another stage is in this one.
pub fn Stage.point_from(self, other: Stage, at: Vec2) -> Vec2 {
  @camera.top_left + (at - other.camera.top_left) / other.pixel * @pixel
}

// Draws only the part of something that's above `y`.
pub fn Stage.draw_above(self, edit pass: g.RenderPass, y: F32, draw: fn(edit g.RenderPass)) {
  (width, height) = (@in_pixels(@camera.size.x), @in_pixels(@camera.size.y))
  pass.set_scissor(0, 0, width, min(@in_pixels(y - @camera.top_left.y), height))
  draw(edit pass)
  pass.set_scissor(0, 0, width, height)
}

fn Stage.in_pixels(self, length: F32) -> Size { (length / @pixel).round().to_int_clamped(0, 16384) }

// How much of a pixel a shape covers, if the pixel's center is this far outside it.
pub fn coverage(outside: F32, pixel: F32) -> F32 { smoothstep(0.7 * pixel, -0.7 * pixel, outside) }

// How far a point is outside a box that's centered on the origin, and has rounded corners.
pub fn outside_box(at: Vec2, half: Vec2, rounding: F32) -> F32 {
  (x, y) = (at.x.abs() - half.x + rounding, at.y.abs() - half.y + rounding)
  vec2(max(x, 0.0), max(y, 0.0)).length() + min(max(x, y), 0.0) - rounding
}
