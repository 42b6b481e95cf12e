// Draws the whole workshop, from back to front.
import browser
import graphics as g
import page
import shading as s
import ../craft/skein { Spot }
import ../workshop/bench { Bench }
import ../workshop/weaver { Weaver }
import ./bench_scene
import ./bolt
import ./cloth_map { ClothMap }
import ./loom_scene
import ./room
import ./stage { Place }
import ./web
import ./winding

// Everything that's kept on the GPU. It can all be made again from the workshop.
pub type Scene { map: ClothMap }

pub fn Scene.new() -> Scene { Scene { map: ClothMap() } }

pub fn Scene.draw(
  edit self,
  canvas: HTMLCanvasElement,
  at_bench: Bench,
  aim: [Spot],
  at_work: Weaver,
  time: F32,
) {
  loom_place = place_of("#loom", canvas) else return
  bench_place = place_of("#bench", canvas) else return
  bolt_place = place_of("#bolt", canvas) else return
  bolt_stage = bolt_place.stage(bolt.left, bolt.right)
  bench_stage = bench_place.stage(bench_scene.left, bench_scene.right)
  loom_stage = loom_place.stage(loom_scene.left, loom_scene.right)
  @map.catch_up(at_work.loom)
  if loom_scene.forecast_strength(at_work) > 0.0 {
    @map.write_forecast(at_work.forecast(web.forecast_rows))
  }

  g.Frame.new(canvas).render_to_screen(s.black, (edit pass) => {
    room.draw_wall(edit pass, loom_place.canvas, time)
    bench_scene.draw(edit pass, bench_stage, at_bench, aim, time)
    loom_scene.draw(edit pass, loom_stage, at_work, @map)
    bolt.draw(edit pass, bolt_stage, @map, at_work.progress, time)
    winding.draw(edit pass, bench_stage, loom_stage, at_work)
  })
}

fn place_of(selector: Str, canvas: HTMLCanvasElement) -> Place? {
  (whole, part) = (try page.rect("canvas"), try page.rect(selector))
  scale = F32(canvas.width) / F32(max(whole.width, 1.0))
  Place {
    corner: s.vec2(F32(part.x - whole.x), F32(part.y - whole.y)) * scale,
    size: s.vec2(F32(part.width), F32(part.height)) * scale,
    canvas: s.vec2(F32(canvas.width), F32(canvas.height)),
  }
}
