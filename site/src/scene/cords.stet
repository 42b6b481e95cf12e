// Loose thread and rope, drawn as chains of short pieces.
import gpu
import graphics as g
import shading as s { Quad, Rgb, Vec2, vec2 }
import ./stage { Stage, coverage }

pub data Piece { from: Vec2, to: Vec2, radius: F32, color: Rgb, opacity: F32 = 1.0 }

// A point on a cord that hangs between two others, where `t` runs from 0.0 to 1.0.
pub fn hanging(from: Vec2, to: Vec2, sag: F32, t: F32) -> Vec2 {
  from.mix(to, t) + vec2(0.0, sag * 4.0 * t * (1.0 - t))
}

// A hanging thread in pieces about one end long, where piece k has the color `color_of(k)`.
pub fn strand(
  from: Vec2,
  to: Vec2,
  sag: F32,
  opacity: F32,
  color_of: fn(Int) -> Rgb,
) -> List<Piece> {
  count = (to - from).length().to_int_clamped(1, 1000)
  List.filled_by(count, k => Piece {
    from: hanging(from, to, sag, F32(k) / F32(count)),
    to: hanging(from, to, sag, F32(k + 1) / F32(count)),
    radius: 0.55,
    color: color_of(k),
    opacity,
  })
}

pub fn draw(edit pass: g.RenderPass, place: Stage, pieces: [Piece]) {
  pass.draw_quads(
    gpu.Buffer.of(pieces),
    :alpha,
    piece => Quad.stroke(piece.from, piece.to, piece.radius + place.pixel),
    (pixel, piece) => {
      (offset, span) = (pixel.position_2d() - piece.from, piece.to - piece.from)
      along = s.saturate(offset.dot(span) / max(span.length_squared(), 0.0001))
      distance = (offset - span * along).length()
      twist = s.sin((pixel.position_2d().x + pixel.position_2d().y) * 1.6 / piece.radius)
      light = 1.05 - 0.45 * s.saturate(distance / piece.radius).powi(2) + twist * 0.1
      (piece.color * light).with_alpha(
        coverage(distance - piece.radius, place.pixel) * piece.opacity
      )
    },
  )
}
