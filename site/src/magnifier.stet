// Where on the cloth the pointer is resting, or the arrows have got to, for the scene to magnify.
import shading { Vec2, saturate, vec2 }
import ./arrow_pad { Arrow, ArrowPad }
import ./scene/loupe { Peek }

pub var peek: Peek? = none

// The loom's tags and slider are inside its element, and shouldn't bring up the glass.
pub fn over_loom(event: PointerEvent) {
  @peek = if event.target_is_self { Peek.at_loom(across(event)) } else { none }
}

pub fn over_bolt(event: PointerEvent) { @peek = Peek.at_bolt(across(event)) }

pub fn put_down() { @peek = none }

fn across(event: PointerEvent) -> Vec2 {
  vec2(F32(event.x / max(event.width, 1.0)), F32(event.y / max(event.height, 1.0)))
}

pub type Over = loom | bolt

// Holds the glass while it has the focus.
pub view GlassPad(over: Over) {
  var uv = vec2(0.5, 0.5)

  fn move_glass(by: Arrow) {
    @uv = (@uv + vec2(F32(by.right), F32(by.down)) / 50.0).map(saturate)
    @peek = if over == :loom { Peek.at_loom(@uv) } else { Peek.at_bolt(@uv) }
  }

  <ArrowPad
    label="Look closely at the {over.name} with the arrows."
    on.focus={move_glass(Arrow { right: 0, down: 0 })}
    on.arrow={move_glass(value)}
    on.blur={put_down()}
  />
}
