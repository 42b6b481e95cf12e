// The sheet that shows how to make a sample from white thread.
import browser
import widgets/dialog
import widgets/toasts
import ./craft/plan { Step }
import ./scene/chart
import ./scene/printout
import ./workshop/book { Entry }

pub view TyingPlan(entry: Entry, on.close) {
  live steps = plan.steps(entry.sample.picture)

  <dialog.Dialog class="wide-sheet" aria-labelledby="plan-title" on.close={on.close()}>
    <header>
      <h2 id="plan-title" tabindex="-1" autofocus>{heading(entry)}</h2>
      <button class="primary" on.click={await download(entry, @steps)}>"Download"</button>
      <button on.click={on.close()}>"Back to the book"</button>
    </header>
    <p class="summary">{plan.summary(@steps, entry.sample.width)}</p>
    <div class="steps">
      for at, step in @steps key at { <StepCard number={at + 1} step={step}/> }
    </div>
  </dialog.Dialog>
}

view StepCard(number: Int, step: Step) {
  <section class="step">
    <h3>{step.heading(number)}</h3>
    <p>{step.instruction()}</p>
    <canvas
      width={chart.width}
      height={chart.height}
      role="img"
      aria-label="A chart of the colors and the ties for step {number}"
      on.mount={if element.get_context("2d") is some(pen) { chart.paint(pen, step.chart) }}
    ></canvas>
  </section>
}

fn heading(entry: Entry) -> Text { "Tying plan: {entry.title()}" }

fn download(entry: Entry, steps: [Step]) {
  canvas = document.create_element("canvas")
  printout.paint(canvas, heading(entry), plan.summary(steps, entry.sample.width), steps)

  // A device may refuse a file whose name is too long.
  name = "Tying plan for {entry.title().first_bytes(120)} at {entry.sample.width}.png"
  match await canvas.blob("image/png") {
    some(picture) => Files.download(File([picture], name, type: "image/png"))
    none => toasts.show("The browser couldn't make the picture.", kind: :warning)
  }
}
