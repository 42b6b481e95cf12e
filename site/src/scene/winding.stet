// When a new thread is knotted on, it's seen for a moment running from the frame to the loom's
// reel.
import graphics as g
import shading { smoothstep, vec2 }
import ../craft/thread
import ../workshop/weaver { Weaver }
import ./bench_scene
import ./bundles
import ./colors
import ./cords
import ./shuttle
import ./stage { Stage }

const winding_seconds: F32 = 2.5

pub fn draw(edit pass: g.RenderPass, bench: Stage, loom: Stage, at_work: Weaver) {
  done = at_work.since_knotted / winding_seconds
  if done >= 1.0 or at_work.is_paused { return }

  // The thread comes off the bundles from the bottom up.
  on_frame = vec2(bundles.size.x, bench_scene.skein_top + bundles.size.y * (1.0 - done))
  reeled = (done * 4.0 * F32(thread.pass_length)).to_int_clamped(0, thread.length)
  pass.camera = loom.camera
  cords.draw(
    edit pass,
    loom,
    cords.strand(
      shuttle.reel_center + vec2(-12.0, 12.0),
      loom.point_from(bench, on_frame),
      14.0 + shading.sin(done * 24.0) * 3.0,
      smoothstep(1.0, 0.85, done),
      k => colors.of_shade(at_work.loom.weft.at(reeled + k)),
    ),
  )
}
