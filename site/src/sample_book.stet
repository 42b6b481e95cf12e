// The buttons that keep a cloth and open the sample book, and the book itself.
import browser
import icons { Icon }
import widgets/dialog
import widgets/toasts
import ./browser_storage { why_refused }
import ./craft/loom
import ./craft/sample { Sample }
import ./scene/swatch
import ./shelf
import ./studio
import ./tying_plan { TyingPlan }
import ./workshop/book { Entry, Refusal, most_samples }

pub var is_open = false

pub view SampleBook() {
  <div class="keeping">
    <button on.click={keep()}><Icon name={icons.bookmark_plus}/>"Keep this cloth"</button>
    <button on.click={open()}><Icon name={icons.book_open}/>"Sample book"</button>
  </div>
  if @is_open { <Book/> }
}

fn open() {
  shelf.refresh()
  @is_open = true
}

fn keep() {
  cloth = Sample.of(studio.at_loom.loom)
  shelf.keep(cloth) catch refusal { return toasts.show(reason(refusal), kind: :warning) }
  toasts.show("Kept in the sample book, at {cloth.width} ends.", kind: :success)
}

fn reason(refusal: Refusal) -> Text {
  match refusal {
    :already_kept => "This cloth is already in the book, at this width."
    :full => "The book is full. Remove one of its {most_samples} samples to keep this cloth."
    :not_saved => "This cloth couldn't be saved. {why_refused}"
  }
}

view Book() {
  <dialog.Dialog class="wide-sheet" aria-label="Your samples" on.close={@is_open = false}>
    <header>
      <h2 tabindex="-1" autofocus>"Your samples"</h2>
      <span class="muted">"{shelf.entries.size} of {most_samples}"</span>
      <button on.click={@is_open = false}>"Close"</button>
    </header>
    if shelf.entries.is_empty() {
      <p class="empty">"There are none yet. “Keep this cloth” adds the one that's on the loom."</p>
    }
    <div class="samples" tabindex="-1">
      for id, entry in shelf.entries key id { <Card id={id} entry={entry}/> }
    </div>
  </dialog.Dialog>
}

view Card(id: Str, entry: Entry) {
  var shows_plan = false

  <article aria-label="{entry.title()}, {entry.sample.width} ends wide">
    <Swatch cloth={entry.sample}/>
    <input
      aria-label="Name"
      placeholder={book.untitled}
      autocomplete="off"
      value={entry.name}
      on.input={rename(id, value)}
    />
    <p>"{entry.sample.width} ends wide"</p>
    <div class="offers">
      <button on.click={weave(entry.sample)}>"Weave"</button>
      <button on.click={put_on_frame(entry.sample)}>"Put on the frame"</button>
      <button on.click={@shows_plan = true}>"Tying plan"</button>
      <button on.click={ask_to_remove(id, entry)}>"Remove"</button>
    </div>
  </article>
  if @shows_plan {
    <TyingPlan entry={entry} on.close={@shows_plan = false}/>
  }
}

// All the swatches are to one scale, at which the widest fills its card.
view Swatch(cloth: Sample) {
  share = F64(swatch.canvas_width(cloth.width)) / F64(swatch.canvas_width(loom.widest))

  <canvas
    role="img"
    aria-label="The first {sample.swatch_rows} rows of the cloth"
    style.width="{share * 100.0}%"
    on.mount={swatch.paint(element, cloth)}
  ></canvas>
}

fn weave(cloth: Sample) {
  @is_open = false
  studio.weave_sample(cloth)
}

fn put_on_frame(cloth: Sample) {
  @is_open = false
  studio.put_on_frame(cloth)
}

fn rename(id: Str, name: Str) {
  if not shelf.rename(id, name) { say_name_is_unsaved() }
}

// Each key that's typed is refused, and one notice at a time will do for them all.
action say_name_is_unsaved() {
  skip if running

  toasts.show("That name couldn't be saved. {why_refused}", kind: :warning, duration: 5s)
  await sleep(5s)
}

action ask_to_remove(id: Text, entry: Entry) {
  skip if running

  is_sure = await dialog.confirm(
    "Remove this sample?",
    detail: "“{entry.title()}”, at {entry.sample.width} ends, will be gone for good.",
    accept: "Remove it",
    is_destructive: true,
  )

  if is_sure and not shelf.remove(id) {
    toasts.show("The browser wouldn't remove that sample.", kind: :warning)
  }
}
