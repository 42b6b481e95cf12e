// The controls for tying and dyeing.
import icons { Icon }
import ./arrow_pad { ArrowPad }
import ./browser_storage { why_refused }
import ./craft/dye { Dye }
import ./studio
import ./workshop/brush { Brush, Fold, Touch }

pub view BenchPanel() {
  <div class="bench-panel">
    <Tools/>
    <div class="bench-room">
      <div id="bench">
        if studio.is_unsaved {
          <p class="unsaved" role="alert">
            <b>"Your skein isn't saved."</b>" {why_refused}"
          </p>
        }
        <SkeinSurface/>
        <Jars/>
      </div>
    </div>
    <Actions/>
  </div>
}

var tool = Brush {}

type Holder = pointer(id: Int) | space_bar

// Where the pointer or the arrows last were on the skein, and what's held down, if anything is.
var place = Touch { column: 30, bundle: 16 }
var is_aiming = false
var holder: Holder? = none
live is_stroking = @holder is not none

live is_dipping = studio.at_bench.is_dipping()

// The spots that a touch would change, for the scene to light up.
pub live aim = if @is_aiming and not @is_stroking and not @is_dipping {
  @tool.covers(@place, @place)
} else {
  []
}

fn touch_of(event: PointerEvent) -> Touch {
  Touch.at(event.x / max(event.width, 1.0), event.y / max(event.height, 1.0))
}

fn press(by: Holder, at: Touch) {
  if @is_stroking { return }
  (@place, @holder) = (at, by)
  studio.begin_stroke()
  follow(by, at)
}

// A second finger is ignored, or the stroke would zigzag between the two.
fn is_held_by_other(by: Holder) -> Bool { @is_stroking and @holder != by }

fn follow(by: Holder, to: Touch) {
  if is_held_by_other(by) { return }
  if @is_stroking { studio.set_ties(@tool.covers(@place, to), @tool.is_tying) }
  (@place, @is_aiming) = (to, true)
}

fn release(by: Holder, is_still_aiming: Bool = false) {
  if not is_held_by_other(by) { (@holder, @is_aiming) = (none, is_still_aiming) }
}

view SkeinSurface() {
  <div
    id="skein"
    role="group"
    aria-label="The skein. Drag across it to tie it off."
    on.pointerdown={if event.button == 0 { press(:pointer(event.id), touch_of(event)) }}
    on.pointermove={follow(:pointer(event.id), touch_of(event))}
    on.pointerup={release(:pointer(event.id))}
    on.pointercancel={release(:pointer(event.id))}
    on.pointerleave={release(:pointer(event.id))}
  >
    <ArrowPad
      label="Aim with the arrows, and hold Space to tie."
      on.focus={follow(:space_bar, @place)}
      on.arrow={follow(:space_bar, @place.moved(value.right, -value.down))}
      on.keydown.space.prevent={press(:space_bar, @place)}
      on.keyup={if event.key == " " { release(:space_bar, is_still_aiming: true) }}
      on.blur={release(:space_bar)}
    />
  </div>
}

view Jars() {
  <div class="jars">
    for bath in Dye.all {
      <button
        class="plain"
        aria-label="Dip in {bath.name}"
        aria-disabled={@is_dipping}
        on.click={studio.dip(bath)}
      >
        {bath.label}
      </button>
    }
  </div>
}

view Tools() {
  <div class="toolbar">
    <div class="segmented" role="group" aria-label="Tool">
      <button aria-pressed={@tool.is_tying} on.click={@tool.is_tying = true}>"Tie"</button>
      <button aria-pressed={not @tool.is_tying} on.click={@tool.is_tying = false}>"Untie"</button>
    </div>
    <div class="segmented" role="group" aria-label="Size">
      <button aria-pressed={not @tool.is_broad} on.click={@tool.is_broad = false}>"Fine"</button>
      <button aria-pressed={@tool.is_broad} on.click={@tool.is_broad = true}>"Broad"</button>
    </div>
    <select aria-label="Fold" value={edit @tool.fold}>
      for fold in Fold.all { <option value={fold.name}>{fold.label}</option> }
    </select>
  </div>
}

view Actions() {
  live has_ties = studio.at_bench.work.ties.has(true)

  <div class="toolbar">
    <button
      class="icon"
      aria-label="Undo"
      data-tip="Undo"
      disabled={not studio.at_bench.can_undo()}
      on.click={studio.undo()}
    >
      <Icon name={icons.undo_2}/>
    </button>
    <button on.click={studio.start_afresh()}>"New skein"</button>
    <button disabled={@is_dipping or not @has_ties} on.click={studio.cut_ties()}>
      "Cut the ties"
    </button>
    <button class="primary" disabled={@is_dipping} on.click={studio.weave_skein()}>
      "Weave it"<Icon name={icons.arrow_right}/>
    </button>
  </div>
}
