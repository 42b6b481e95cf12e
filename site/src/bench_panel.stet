// The controls for tying and dyeing.
import icons { Icon }
import ./craft/dye { Dye }
import ./studio
import ./workshop/brush { Brush, Fold, Touch }

pub view BenchPanel() {
  <div class="bench-panel">
    <Tools/>
    <div class="bench-room">
      <div id="bench">
        <SkeinSurface/>
        <Jars/>
      </div>
    </div>
    <Actions/>
  </div>
}

var tool = Brush {}

// Where the pointer last was on the skein, and which pointer is held down, if any is.
var pointer: Touch? = none
var stroking_id: Int? = none
live is_stroking = @stroking_id is not none

live is_dipping = studio.at_bench.is_dipping()

// The spots that a touch would change, for the scene to light up.
pub live aim = if @pointer is some(at) and not @is_stroking and not @is_dipping {
  @tool.covers(at, at)
} else {
  []
}

fn touch_of(event: PointerEvent) -> Touch {
  Touch.at(event.x / max(event.width, 1.0), event.y / max(event.height, 1.0))
}

fn press(event: PointerEvent) {
  if event.button != 0 or @is_stroking { return }
  (@pointer, @stroking_id) = (touch_of(event), event.id)
  studio.begin_stroke()
  follow(event)
}

// A second finger is ignored, or the stroke would zigzag between the two.
fn is_other_finger(event: PointerEvent) -> Bool { @is_stroking and @stroking_id != event.id }

fn follow(event: PointerEvent) {
  if is_other_finger(event) { return }
  to = touch_of(event)
  if @is_stroking {
    studio.set_ties(@tool.covers(@pointer else to, to), @tool.is_tying)
  }

  @pointer = to
}

fn release(event: PointerEvent) {
  if not is_other_finger(event) { (@pointer, @stroking_id) = (none, none) }
}

view SkeinSurface() {
  <div
    id="skein"
    role="img"
    aria-label="The skein. Drag across it to tie it off."
    on.pointerdown={press(event)}
    on.pointermove={follow(event)}
    on.pointerup={release(event)}
    on.pointercancel={release(event)}
    on.pointerleave={release(event)}
  ></div>
}

view Jars() {
  <div class="jars">
    for bath in Dye.all {
      <button
        class="plain"
        aria-label="Dip in {bath.name}"
        aria-disabled={@is_dipping}
        on.click={studio.dip(bath)}
      >
        {bath.label}
      </button>
    }
  </div>
}

view Tools() {
  <div class="toolbar">
    <div class="segmented" role="group" aria-label="Tool">
      <button aria-pressed={@tool.is_tying} on.click={@tool.is_tying = true}>"Tie"</button>
      <button aria-pressed={not @tool.is_tying} on.click={@tool.is_tying = false}>"Untie"</button>
    </div>
    <div class="segmented" role="group" aria-label="Size">
      <button aria-pressed={not @tool.is_broad} on.click={@tool.is_broad = false}>"Fine"</button>
      <button aria-pressed={@tool.is_broad} on.click={@tool.is_broad = true}>"Broad"</button>
    </div>
    <select aria-label="Fold" value={edit @tool.fold}>
      for fold in Fold.all { <option value={fold.name}>{fold.label}</option> }
    </select>
  </div>
}

view Actions() {
  live has_ties = studio.at_bench.work.ties.has(true)

  <div class="toolbar">
    <button
      class="icon"
      aria-label="Undo"
      data-tip="Undo"
      disabled={not studio.at_bench.can_undo()}
      on.click={studio.undo()}
    >
      <Icon name={icons.undo_2}/>
    </button>
    <button on.click={studio.start_afresh()}>"New skein"</button>
    <button disabled={@is_dipping or not @has_ties} on.click={studio.cut_ties()}>
      "Cut the ties"
    </button>
    <button class="primary" disabled={@is_dipping} on.click={studio.weave_skein()}>
      "Weave it"<Icon name={icons.arrow_right}/>
    </button>
  </div>
}
