// The page: it moves the workshop on with each frame, and draws it behind the controls.
import browser
import gpu
import graphics
import widgets/dialog
import widgets/toasts
import widgets/tooltips
import ./bench_panel { BenchPanel }
import ./double_click
import ./help { Help }
import ./loom_panel { LoomPanel }
import ./magnifier
import ./sample_book
import ./scene/scene { Scene }
import ./shelf
import ./studio
import ./teacher_panel { Caption, TeacherPanel }
import ./workshop/bench { Bench }

// A sample never changes or leaves the book, unless the student renames it or agrees to remove it.
claim never uses Storage.set except [shelf.keep, shelf.rename, shelf.remove, studio.save_skein]
claim before shelf.remove(_) { dialog.confirm returned true }

// The only skein that's ever saved is one that the bench has given as the student's change.
claim before studio.save_skein(work) {
  any Bench.take_to_save returned some(given) { given == work }
}

// A hidden tab gets no frames, so the gap between two is limited.
const longest_step = 0.25

var screen: HTMLCanvasElement? = none
var has_gpu: Bool? = none

// A browser may take its GPU away, as after a long sleep, and then have none for a while.
task find_gpu {
  loop {
    @has_gpu = await gpu.start()
    if @has_gpu == true {
      await gpu.lost()
      @has_gpu = none
    }

    await sleep(2s)
  }
}

task play {
  run while @has_gpu == true and @screen is some(canvas)

  var picture = Scene(), last_frame = await Window.next_frame(), time = 0.0
  loop {
    now = await Window.next_frame()
    seconds = min((now - last_frame) / 1000.0, longest_step)
    last_frame = now
    time += seconds
    studio.step(F32(seconds))
    graphics.resize_to_display(canvas)
    hover = scene.Hover { aim: bench_panel.aim, peek: magnifier.peek }
    picture.draw(canvas, studio.at_bench, studio.at_loom, hover, F32(time))
  }
}

view Page() {
  <main class="dark" on.mount={double_click.listen()} on.keydown={help.press(event)}>
    <canvas
      role="img"
      aria-label="A workshop, with a skein on a tying frame and a loom that weaves it into cloth"
      on.mount={@screen = element}
    ></canvas>
    <section class="dyeing" aria-label="The dyer's bench">
      <header>
        <h1>"Dyed Before It's Woven"</h1>
        <Help/>
      </header>
      <Caption/>
      <BenchPanel/>
      <TeacherPanel/>
    </section>
    <LoomPanel/>
    <div
      id="bolt"
      role="group"
      aria-label="All the cloth so far, hung up small"
      on.pointerdown={magnifier.over_bolt(event)}
      on.pointermove={magnifier.over_bolt(event)}
      on.pointerleave={magnifier.put_down()}
    >
      <magnifier.GlassPad over={:bolt}/>
    </div>
    <tooltips.Tooltips/>
    <toasts.ToastList class.over-workshop={not sample_book.is_open}/>
    <dialog.ConfirmDialog/>
    if @has_gpu == false { <p class="alert danger no-gpu">"This page needs WebGPU."</p> }
  </main>
}
