// The keyboard's shortcuts, and the sheet that explains the workshop.
import icons { Icon }
import widgets/dialog
import widgets/shortcuts { Command }
import ./craft/dye { Dye }
import ./studio

type Action = nudge(Int) | to_mark(Int) | pause | dip(Dye) | weave | undo | help

const commands: List<Command<Action>> = [
  Command { id: :nudge(-1), label: "One end narrower", keys: "[" },
  Command { id: :nudge(1), label: "One end wider", keys: "]" },
  Command { id: :to_mark(-1), label: "The next mark down", keys: "," },
  Command { id: :to_mark(1), label: "The next mark up", keys: "." },
  Command { id: :pause, label: "Pause or weave", keys: "p" },
  Command { id: :dip(:marigold), label: "Marigold", keys: "1" },
  Command { id: :dip(:madder), label: "Madder", keys: "2" },
  Command { id: :dip(:indigo), label: "Indigo", keys: "3" },
  Command { id: :dip(:walnut), label: "Walnut", keys: "4" },
  Command { id: :weave, label: "Weave the skein", keys: "w" },
  Command { id: :undo, label: "Undo at the bench", keys: "mod+z" },
  Command { id: :help, label: "Show this sheet", keys: "?" },
]

var listener = shortcuts.Listener()
var is_open = false

pub fn press(event: KeyEvent) {
  action = @listener.press(event, commands) else return
  match action {
    :nudge(by) => studio.nudge(by)
    :to_mark(direction) => studio.to_next_mark(direction)
    :pause => studio.toggle_pause()
    :dip(bath) => studio.dip(bath)
    :weave => studio.weave_skein()
    :undo => studio.undo()
    :help => @is_open = true
  }
}

pub view Help() {
  <button
    class="ghost icon"
    aria-label="How it works"
    data-tip="How it works"
    on.click={@is_open = true}
  >
    <Icon name={icons.circle_help}/>
  </button>
  if @is_open {
    <dialog.Dialog aria-label="How weft ikat works" on.close={@is_open = false}>
      <h2 tabindex="-1" autofocus>"How weft ikat works"</h2>
      <p>
        "The skein is one long thread, wound back and forth. Whatever you tie off takes no dye, so "
        "tie, dip, tie some more and dip again. Marigold and indigo make green."
      </p>
      <p>
        "The loom folds that thread back and forth once more. At the frame's own width, 177 ends, "
        "your picture comes back. At 178, every row starts one end further along the thread, so the "
        "picture splits in two and shears. Try that with stripes, and they gather into diamonds."
      </p>
      <p>
        "The gold tag in a square frame, at 177, is the frame's own width, and isn't a suggestion. "
        "Choose it with “Ease the turns” on, and your picture comes back, whatever you tied."
      </p>
      <p>
        "The other tags suggest where the thread's own repeats fit the loom. At a gold one the "
        "colors line up every two rows, and at a blue one every four or six, as a plaid."
      </p>
      <p>
        "“Keep this cloth” saves the loom's thread and its width in your sample book, which holds 24 "
        "in this browser. There you can name a sample, weave it again, put it on the frame for more "
        "dyeing, or remove it. Its tying plan shows how to make it from white thread, and you can "
        "download that to print. It has a step for each dye, and another wherever the ties change "
        "between that dye's dips."
      </p>
      <p>
        "The skein on the frame is saved whenever you change it yourself, and is there when you come "
        "back. The teacher's work isn't saved."
      </p>
      <p>
        "Without a pointer, Tab to the skein, aim with the arrows, and hold Space to tie. On the loom "
        "or the bolt, the arrows move the glass."
      </p>
      <shortcuts.Sheet commands={commands}/>
      <footer>
        <button class="primary" on.click={@is_open = false}>"Back to the loom"</button>
      </footer>
    </dialog.Dialog>
  }
}
