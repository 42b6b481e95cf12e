// The loom. Its units are ends, with x = 0 at the cloth's left edge.
import graphics as g
import shading { vec2 }
import ../workshop/weaver { Weaver }
import ./cloth_map { ClothMap }
import ./stage { Place, Stage }
import ./timber { Beam }
import ./web { full_width }

pub const left: F32 = -48.0
pub const right: F32 = 262.0
const left_post: F32 = -17.0
const right_post = full_width - left_post

pub fn draw(edit pass: g.RenderPass, place: Place, at_work: Weaver, map: ClothMap) {
  stage = place.stage(left, right)
  pass.camera = stage.camera
  timber.draw(edit pass, stage, frame(stage))
  web.draw(edit pass, stage, map, at_work.progress, at_work.progress * F32(at_work.loom.width))
  timber.draw(edit pass, stage, [top_beam])
}

const top_beam = Beam { from: vec2(left_post - 8.0, 11.0), to: vec2(right, 11.0), radius: 8.0 }

fn frame(stage: Stage) -> List<Beam> {
  roller = web.roller_y(stage)
  [
    post(left_post, stage),
    post(right_post, stage),
    Beam {
      from: vec2(left_post - 8.0, roller),
      to: vec2(right, roller),
      radius: web.roller_radius - 0.8,
      roundness: 1.0,
    },
  ]
}

fn post(x: F32, stage: Stage) -> Beam {
  Beam { from: vec2(x, 0.0), to: vec2(x, stage.bottom), radius: 5.0, color: timber.dark_teak }
}
