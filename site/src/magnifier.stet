// Where on the cloth the pointer is resting, for the scene to magnify.
import shading { Vec2, vec2 }
import ./scene/loupe { Peek }

pub var peek: Peek? = none

// The loom's tags and slider are inside its element, and shouldn't bring up the glass.
pub fn over_loom(event: PointerEvent) {
  @peek = if event.target_is_self { Peek.at_loom(across(event)) } else { none }
}

pub fn over_bolt(event: PointerEvent) { @peek = Peek.at_bolt(across(event)) }

pub fn put_down() { @peek = none }

fn across(event: PointerEvent) -> Vec2 {
  vec2(F32(event.x / max(event.width, 1.0)), F32(event.y / max(event.height, 1.0)))
}
