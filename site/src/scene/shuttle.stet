// The shuttle, and the thread's way to it from the reel. The loose thread has the very colors that
// are about to be woven.
import gpu
import graphics as g
import math { pi, tau }
import shading as s { Quad, Rgb, Vec2, smoothstep, vec2 }
import ../craft/loom { Loom }
import ../craft/thread
import ../workshop/weaver { Weaver }
import ./colors
import ./cords { Piece }
import ./stage { Stage, coverage }
import ./timber { Beam }
import ./web { fell }

pub const reel_center = vec2(-25.0, 48.0)
const reel_radius: F32 = 21.0
const eyelet = vec2(60.0, 30.0)
const lane = fell - 7.5
const half_length: F32 = 17.0

// The thread leaves the shuttle this far ahead of where it has settled into the cloth.
const trail: F32 = 9.0

// Where the shuttle is in its throw. `laid` is how many ends of the row are in place, and `reeled`
// is how far along the thread that is. A shuttle that's too fast to follow is drawn faintly.
pub data Throw { at: Vec2, settled: Vec2, laid: F32, reeled: Int, opacity: F32 }

pub fn Throw.of(at_work: Weaver) -> Throw {
  row = at_work.loom.rows.last() else panic("a Weaver begins by weaving a row")
  width = F32(row.cells.size)
  flown = smoothstep(-0.12, 1.12, at_work.progress) * 1.054 - 0.027
  traveled = flown * (width + 2.0 * trail) - trail
  laid = s.clamp(traveled - trail * s.sin(flown * pi), 0.0, width)
  is_rightward = row.heading == :rightward
  Throw {
    at: vec2(if is_rightward { traveled } else { width - traveled }, lane),
    settled: vec2(if is_rightward { laid } else { width - laid }, fell - 0.5),
    laid,
    reeled: at_work.loom.used
      - row.turn.size
      - row.cells.size
      + laid.to_int_clamped(0, loom.widest),
    opacity: if at_work.pace == :fast and not at_work.is_paused { 0.22 } else { 1.0 },
  }
}

pub fn draw(edit pass: g.RenderPass, place: Stage, weaving: Loom, throw: Throw, spin: F32) {
  timber.draw(edit pass, place, spokes(spin))
  cords.draw(edit pass, place, wound_thread(weaving, spin) + loose_thread(weaving, throw))
  draw_boat(edit pass, place, throw, color_ahead(weaving, throw.reeled))
}

fn color_ahead(weaving: Loom, distance: Int) -> Rgb { colors.of_shade(weaving.weft.at(distance)) }

fn spokes(spin: F32) -> List<Beam> {
  List.filled_by(3, k => {
    reach = s.direction(spin + F32(k) * tau / 6.0) * (reel_radius + 2.0)
    Beam { from: reel_center - reach, to: reel_center + reach, radius: 1.3, color: timber.bamboo }
  })
}

// Each lap of the reel shows a different part of the thread.
fn wound_thread(weaving: Loom, spin: F32) -> List<Piece> {
  (laps, pieces_in_lap) = (11, 48)
  List.filled_by(laps * pieces_in_lap, k => {
    (lap, step) = (k / pieces_in_lap, k % pieces_in_lap)
    radius = reel_radius - F32(laps - lap)
    Piece {
      from: on_hexagon(F32(step) / F32(pieces_in_lap), radius, spin),
      to: on_hexagon(F32(step + 1) / F32(pieces_in_lap), radius, spin),
      radius: 0.56,
      color: color_ahead(weaving, lap * 4 * thread.pass_length + step * 15 / 4),
    }
  })
}

// The thread runs straight from one spoke to the next.
fn on_hexagon(turns: F32, radius: F32, spin: F32) -> Vec2 {
  side = s.floor(turns * 6.0)
  (from, to) = (s.direction(spin + side * tau / 6.0), s.direction(spin + (side + 1.0) * tau / 6.0))
  reel_center + from.mix(to, turns * 6.0 - side) * radius
}

fn loose_thread(weaving: Loom, throw: Throw) -> List<Piece> {
  var pieces = List<Piece>()
  reel_top = reel_center - vec2(-3.0, reel_radius - 3.0)
  for (from, to, sag, opacity) in [
    (throw.settled, throw.at, F32(0.0), throw.opacity),
    (throw.at, eyelet, F32(3.0), throw.opacity),
    (eyelet, reel_top, F32(5.0), F32(1.0)),
  ] {
    start = throw.reeled + pieces.size
    pieces.append(cords.strand(from, to, sag, opacity, k => color_ahead(weaving, start + k)))
  }

  pieces.push(Piece {
    from: vec2(eyelet.x, web.top + 3.0),
    to: eyelet,
    radius: 0.5,
    color: timber.bamboo,
  })

  pieces.push(Piece { from: eyelet, to: eyelet, radius: 1.6, color: timber.bamboo })
  pieces
}

// A boat shuttle from above: pointed at both ends, with the thread showing in its hollow.
fn draw_boat(edit pass: g.RenderPass, place: Stage, throw: Throw, thread_color: Rgb) {
  pass.draw_quads(
    gpu.Buffer.of([throw.at]),
    :alpha,
    center => Quad.rectangle(center, vec2(2.0 * half_length + 2.0, 10.0), 0.0),
    (pixel, center) => {
      at = pixel.position_2d() - center
      hull = at.y.abs() - 4.0 * (1.0 - (at.x / half_length).abs().pow(2.4))
      grain = 0.85 + 0.3 * s.noise(vec2(at.x * 0.15, at.y * 2.0))
      wood = s.srgb(0xd9a765).mix(s.srgb(0x4a2c18), smoothstep(13.0, 13.6, at.x.abs()))
        * (grain * (1.0 - at.y * 0.1) * (0.6 + 0.4 * smoothstep(0.0, -1.2, hull)))
      hollow = coverage(stage.outside_box(at, vec2(8.5, 2.2), 2.0), place.pixel)
      pirn = coverage(stage.outside_box(at, vec2(7.0, 1.5), 1.5), place.pixel)
      inside = s.srgb(0x24150c).mix(thread_color * (0.85 + 0.15 * s.sin(at.x * 5.0 + at.y)), pirn)
      wood.mix(inside, hollow).with_alpha(coverage(hull, place.pixel) * throw.opacity)
    },
  )
}
