// The controls on the loom and under it.
import icons { Icon }
import ./craft/loom
import ./craft/repeats { Mark }
import ./magnifier
import ./sample_book { SampleBook }
import ./scene/loom_scene
import ./studio
import ./tags
import ./workshop/report { describe, report }
import ./workshop/weaver { Pace }

live width = studio.at_loom.loom.width
live marks = studio.at_loom.marks
live drops = tags.drops(@marks)

pub view LoomPanel() {
  <section class="weaving" aria-label="The loom">
    <div
      id="loom"
      on.pointermove={magnifier.over_loom(event)}
      on.pointerleave={magnifier.put_down()}
    >
      <Gauge/>
      <magnifier.GlassPad over={:loom}/>
    </div>
    <Controls/>
    <p class="report">{report(studio.at_loom).text()}</p>
    <SampleBook/>
  </section>
}

// How far across the loom's element this many ends is, as a percentage.
fn percent_across(ends: Int) -> F32 {
  (F32(ends) - loom_scene.left) / (loom_scene.right - loom_scene.left) * 100.0
}

view Gauge() {
  <div
    class="slider"
    style.left="{percent_across(loom.narrowest)}%"
    style.right="{100.0 - percent_across(loom.widest)}%"
  >
    <input
      type="range"
      aria-label="Width"
      min={loom.narrowest}
      max={loom.widest}
      value={Int(@width)}
      on.input={studio.set_width(value)}
    />
  </div>
  for at, mark in @marks key mark.width {
    <button
      class="tag rows-{mark.rows} drop-{@drops[at]}"
      class.framed={mark.is_from_frame()}
      style.left="{percent_across(mark.width)}%"
      aria-label="Weave {mark.width} ends wide"
      aria-pressed={mark.width == @width}
      data-tip={tip(mark)}
      on.click={studio.set_width(mark.width)}
    >
      "{mark.width}"
    </button>
  }
}

// The pointer rests on the label, but the keyboard's focus is on the switch, so both have this.
const easing_tip = "At a marked width, tighten or loosen the turns until the rows are in line"

view Controls() {
  live is_paused = studio.at_loom.is_paused

  <div class="controls">
    <button
      class="icon"
      aria-label={if @is_paused { "Weave" } else { "Pause" }}
      on.click={studio.toggle_pause()}
    >
      <Icon name={if @is_paused { icons.play } else { icons.pause }}/>
    </button>
    <div class="segmented" role="group" aria-label="Pace">
      for pace in Pace.all {
        <button aria-pressed={pace == studio.at_loom.pace} on.click={studio.set_pace(pace)}>
          {pace.label}
        </button>
      }
    </div>
    <div class="stepper">
      <button
        class="icon"
        aria-label="Narrower"
        disabled={@width == loom.narrowest}
        on.click={studio.nudge(-1)}
      >
        <Icon name={icons.minus}/>
      </button>
      <span><b>"{@width}"</b>" ends wide"</span>
      <button
        class="icon"
        aria-label="Wider"
        disabled={@width == loom.widest}
        on.click={studio.nudge(1)}
      >
        <Icon name={icons.plus}/>
      </button>
    </div>
    <label data-tip={easing_tip}>
      <input
        type="checkbox"
        role="switch"
        data-tip={easing_tip}
        checked={studio.at_loom.eases}
        on.change={studio.set_easing(checked)}
      />
      "Ease the turns"
    </label>
  </div>
}

fn tip(mark: Mark) -> Text {
  if not mark.is_from_frame() { return describe(mark) }
  "The frame's own width, where your picture comes back. {describe(mark)}"
}
