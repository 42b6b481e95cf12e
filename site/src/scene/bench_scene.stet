// The dyer's corner. Its units are ends, with x = 0 at the skein's left edge.
import graphics as g
import shading { Rgb, Vec2, smoothstep, vec2 }
import ../craft/skein { Spot }
import ../workshop/bench { Bench, dip_seconds }
import ./bundles { SpotLook }
import ./colors
import ./cords { Piece }
import ./stage { Stage }
import ./timber { Beam }
import ./vats

pub const left: F32 = -18.0
pub const right: F32 = 201.0
pub const skein_top: F32 = 22.0

// `aim` has the spots that a touch would tie.
pub fn draw(edit pass: g.RenderPass, stage: Stage, at_bench: Bench, aim: [Spot], time: F32) {
  pass.camera = stage.camera
  seconds = at_bench.last_dip?.seconds else 60.0
  corner = vec2(0.0, skein_top + lowered(seconds) * (vats.surface.y - skein_top + 12.0))
  wetness = if seconds < dip_seconds / 2.0 { 0.0 } else { smoothstep(6.0, dip_seconds, seconds) }
  liquid = vats.liquor(at_bench.vat)
  vats.draw_liquid(edit pass, stage, liquid, smoothstep(3.5, 1.5, seconds), time)
  timber.draw(edit pass, stage, [rail])

  // Whatever has gone under the liquid is cut off.
  stage.draw_above(edit pass, vats.surface.y, (edit above) => {
    timber.draw(edit above, stage, frame(corner))
    bundles.draw(edit above, stage, corner, looks(at_bench, aim), wetness)
    cords.draw(edit above, stage, ropes(corner))
  })

  vats.draw_front(edit pass, stage, at_bench.vat, time)
  vats.draw_steam_and_drips(edit pass, liquid, corner.y + bundles.size.y + 9.0, wetness, time)
}

// How far down the frame is, from 0.0 to 1.0, this long after a dip began.
fn lowered(seconds: F32) -> F32 {
  smoothstep(dip_seconds / 2.0, 0.1, (seconds - dip_seconds / 2.0).abs())
}

const rail = Beam {
  from: vec2(left + 2.0, 4.0),
  to: vec2(right - 2.0, 4.0),
  radius: 2.6,
  color: timber.bamboo,
  roundness: 1.0,
}

// Two posts, which the thread is wound round, and two bars that hold them apart.
fn frame(corner: Vec2) -> List<Beam> {
  size = bundles.size
  bars = [-6.0, size.y + 6.0].map(y => Beam {
    from: corner + vec2(-9.0, y),
    to: corner + vec2(size.x + 9.0, y),
    radius: 3.2,
  })

  posts = [0.5, size.x - 0.5].map(x => Beam {
    from: corner + vec2(x, -11.0),
    to: corner + vec2(x, size.y + 11.0),
    radius: 3.0,
    color: timber.dark_teak,
    roundness: 1.0,
  })

  bars + posts
}

fn ropes(corner: Vec2) -> List<Piece> {
  [24.0, bundles.size.x - 24.0].map(x => Piece {
    from: vec2(x, 1.5),
    to: corner + vec2(x, -3.0),
    radius: 0.9,
    color: shading.srgb(0xd8c49a),
  })
}

fn looks(at_bench: Bench, aim: [Spot]) -> List<SpotLook> {
  var spots = List.filled_by(skein.spot_count, spot => SpotLook {
    color: spot_color(at_bench, spot),
    tied: if at_bench.work.ties[spot] { 1.0 } else { 0.0 },
    aimed_at: 0.0,
  })

  for spot in aim { spots[spot].aimed_at = 1.0 }
  spots
}

// The thread keeps its old color until it's under. Indigo comes out of the vat green, and only
// turns blue in the air.
fn spot_color(at_bench: Bench, spot: Spot) -> Rgb {
  shade = at_bench.work.shades[spot]
  dip = at_bench.last_dip else return colors.of_shade(shade)
  before = colors.of_shade(dip.before[spot])
  if dip.seconds < dip_seconds / 2.0 { return before }
  if at_bench.vat != :indigo or dip.before[spot] == shade { return colors.of_shade(shade) }
  (before * shading.srgb(0x7fb060)).mix(colors.of_shade(shade), smoothstep(1.6, 3.2, dip.seconds))
}
