// The loom. Its units are ends, with x = 0 at the cloth's left edge.
import graphics as g
import math { tau }
import shading { smoothstep, vec2 }
import ../workshop/weaver { Weaver }
import ./cloth_map { ClothMap }
import ./gauge
import ./shuttle { Throw }
import ./stage { Stage }
import ./timber { Beam }
import ./web { full_width }

pub const left: F32 = -48.0
pub const right: F32 = 262.0
const left_post: F32 = -17.0
const right_post = full_width - left_post

pub fn draw(edit pass: g.RenderPass, stage: Stage, at_work: Weaver, map: ClothMap) {
  pass.camera = stage.camera
  timber.draw(edit pass, stage, frame(stage))
  throw = Throw.of(at_work)
  web.draw_warp(edit pass, stage)
  if forecast_strength(at_work) > 0.0 {
    web.draw_forecast(edit pass, stage, map, at_work.progress, forecast_strength(at_work))
  }

  gauge.draw_threads(edit pass, stage, at_work.marks, at_work.loom.width)
  web.draw_cloth(edit pass, stage, map, at_work.progress, throw.laid)
  timber.draw(edit pass, stage, [batten(at_work), top_beam])
  gauge.draw_scale(edit pass, stage)
  shuttle.draw(edit pass, stage, at_work.loom, throw, reel_spin(at_work))
}

// For a few seconds after the width changes, the loom shows what will come of it.
pub fn forecast_strength(at_work: Weaver) -> F32 { smoothstep(6.0, 3.5, at_work.since_resized) }

// The batten swings down between throws, to beat the row in. A quick weaver has less time for it.
fn batten(at_work: Weaver) -> Beam {
  reach: F32 = match at_work.pace {
    :slow => 12.5
    :steady => 1.5
    :fast => 0.0
  }

  y = web.fell - 16.0 + reach * smoothstep(0.14, 0.0, min(at_work.progress, 1.0 - at_work.progress))
  Beam {
    from: vec2(-8.0, y),
    to: vec2(full_width + 8.0, y),
    radius: 1.5,
    color: timber.bamboo,
    roundness: 1.0,
  }
}

// The reel turns far less than it really would, since that would only be a flicker.
fn reel_spin(at_work: Weaver) -> F32 {
  rows_in_turn = 24
  (F32(at_work.loom.row_count() % rows_in_turn) + at_work.progress) / F32(rows_in_turn) * tau
}

const top_beam = Beam { from: vec2(left_post - 8.0, 11.0), to: vec2(right, 11.0), radius: 8.0 }

fn frame(stage: Stage) -> List<Beam> {
  roller = web.roller_y(stage)
  [
    post(left_post, stage),
    post(right_post, stage),
    Beam {
      from: vec2(left_post - 8.0, roller),
      to: vec2(right, roller),
      radius: web.roller_radius - 0.8,
      roundness: 1.0,
    },
  ]
}

fn post(x: F32, stage: Stage) -> Beam {
  Beam { from: vec2(x, 0.0), to: vec2(x, stage.bottom), radius: 5.0, color: timber.dark_teak }
}
