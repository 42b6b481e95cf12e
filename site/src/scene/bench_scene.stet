// The dyer's corner. Its units are ends, with x = 0 at the skein's left edge.
import graphics as g
import shading { Vec2, vec2 }
import ../craft/skein { Spot }
import ../workshop/bench { Bench }
import ./bundles { SpotLook }
import ./colors
import ./cords { Piece }
import ./stage { Place }
import ./timber { Beam }

pub const left: F32 = -18.0
pub const right: F32 = 201.0
pub const skein_top: F32 = 22.0

// `aim` has the spots that a touch would tie.
pub fn draw(edit pass: g.RenderPass, place: Place, at_bench: Bench, aim: [Spot]) {
  stage = place.stage(left, right)
  pass.camera = stage.camera
  corner = vec2(0.0, skein_top)
  timber.draw(edit pass, stage, frame(corner))
  bundles.draw(edit pass, stage, corner, looks(at_bench, aim), 0.0)
  timber.draw(edit pass, stage, [rail])
  cords.draw(edit pass, stage, ropes(corner))
}

const rail = Beam { from: vec2(left + 2.0, 4.0), to: vec2(right - 2.0, 4.0), radius: 2.6, color: timber.bamboo, roundness: 1.0 }

// Two posts, which the thread is wound round, and two bars that hold them apart.
fn frame(corner: Vec2) -> List<Beam> {
  size = bundles.size
  bars = [-6.0, size.y + 6.0].map(y => Beam {
    from: corner + vec2(-9.0, y),
    to: corner + vec2(size.x + 9.0, y),
    radius: 3.2,
  })
  posts = [0.5, size.x - 0.5].map(x => Beam {
    from: corner + vec2(x, -11.0),
    to: corner + vec2(x, size.y + 11.0),
    radius: 3.0,
    color: timber.dark_teak,
    roundness: 1.0,
  })
  bars + posts
}

fn ropes(corner: Vec2) -> List<Piece> {
  [24.0, bundles.size.x - 24.0].map(x => Piece {
    from: vec2(x, 1.5),
    to: corner + vec2(x, -3.0),
    radius: 0.9,
    color: shading.srgb(0xd8c49a),
  })
}

fn looks(at_bench: Bench, aim: [Spot]) -> List<SpotLook> {
  var spots = List.filled_by(skein.spot_count, spot => SpotLook {
    color: colors.of_shade(at_bench.work.shades[spot]),
    tied: if at_bench.work.ties[spot] { 1.0 } else { 0.0 },
    aimed_at: 0.0,
  })
  for spot in aim { spots[spot].aimed_at = 1.0 }
  spots
}
