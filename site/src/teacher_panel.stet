// What the teacher is doing or what to try next, and the patterns that she can be asked for.
import ./craft/dye
import ./craft/patterns { Pattern }
import ./craft/skein { Skein }
import ./studio

pub view Caption() {
  <p class="caption">{studio.teacher.caption() else hint(studio.at_bench.work)}</p>
}

fn hint(work: Skein) -> Text {
  is_dyed = work.shades.any(shade => shade != dye.undyed)
  if is_dyed {
    return "Tie off a color to keep it and dip again, or weave it."
  }

  if work.ties.has(true) { return "Now choose a jar. What's tied will stay white." }
  "Drag across the skein to tie off what should stay white."
}

pub view TeacherPanel() {
  <div>
    <div class="patterns-heading">
      <h2>"Or ask the teacher for"</h2>
      <label>
        <input
          type="checkbox"
          role="switch"
          checked={studio.teacher.is_demonstrating()}
          on.change={studio.set_demonstrating(checked)}
        />
        "Let her carry on"
      </label>
    </div>
    <div class="patterns" role="group" aria-label="Pattern book">
      for pattern in Pattern.all {
        <button class="small" on.click={studio.ask_for(pattern)}>{pattern.label}</button>
      }
    </div>
  </div>
}
