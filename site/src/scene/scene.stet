// Draws the whole workshop, from back to front.
import browser
import graphics as g
import page
import shading as s
import ../craft/skein { Spot }
import ../workshop/bench { Bench }
import ../workshop/weaver { Weaver }
import ./bench_scene
import ./bolt
import ./cloth_map { ClothMap }
import ./loom_scene
import ./loupe { Loupe, Peek }
import ./room
import ./stage { Stage }
import ./web
import ./winding

// Everything that's kept on the GPU. It can all be made again from the workshop.
pub type Scene { map: ClothMap }

pub fn Scene.new() -> Scene { Scene { map: ClothMap() } }

// What the pointer is over: the spots that it would tie, or the cloth that it's looking at.
pub data Hover { aim: List<Spot>, peek: Peek? }

pub fn Scene.draw(
  edit self,
  canvas: HTMLCanvasElement,
  at_bench: Bench,
  at_loom: Weaver,
  hover: Hover,
  time: F32,
) {
  bench_stage = find_stage(canvas, "#bench", bench_scene.left, bench_scene.right) else return
  loom_stage = find_stage(canvas, "#loom", loom_scene.left, loom_scene.right) else return
  bolt_stage = find_stage(canvas, "#bolt", bolt.left, bolt.right) else return
  @map.catch_up(at_loom.loom)
  if loom_scene.forecast_strength(at_loom) > 0.0 {
    @map.write_forecast(at_loom.forecast(web.forecast_rows))
  }

  var frame = g.Frame.new(canvas)
  wall = room.paint_wall(edit frame, time)
  frame.render_to_screen(s.black, (edit pass) => {
    room.draw_wall(edit pass, wall)
    bench_scene.draw(edit pass, bench_stage, at_bench, hover.aim, time)
    loom_scene.draw(edit pass, loom_stage, at_loom, @map)
    bolt.draw(edit pass, bolt_stage, @map, at_loom.progress, time)
    winding.draw(edit pass, bench_stage, loom_stage, at_loom)
    if hover.peek is some(peek)
        and Loupe.over(peek, loom_stage, bolt_stage, at_loom.progress) is some(glass) {
      glass.draw(edit pass, loom_stage, @map, wall)
    }
  })
}

// A stage whose x runs from `left` to `right` across an element, and whose y is 0 at its top.
fn find_stage(canvas: HTMLCanvasElement, selector: Str, left: F32, right: F32) -> Stage? {
  (whole, part) = (try page.rect("canvas"), try page.rect(selector))
  unit = (right - left) / F32(max(part.width, 1.0))
  Stage {
    camera: s.Camera2d {
      top_left: s.vec2(left, 0.0) - s.vec2(F32(part.x - whole.x), F32(part.y - whole.y)) * unit,
      size: s.vec2(F32(whole.width), F32(whole.height)) * unit,
    },
    left,
    right,
    bottom: F32(part.height) * unit,
    pixel: F32(whole.width) * unit / F32(max(canvas.width, 1)),
    canvas_width: canvas.width,
    canvas_height: canvas.height,
  }
}
