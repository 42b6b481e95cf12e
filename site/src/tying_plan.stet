// The sheet that shows how to make a sample from white thread.
import browser
import widgets/dialog
import ./craft/plan { Step }
import ./scene/chart
import ./workshop/book { Entry }

pub view TyingPlan(entry: Entry, on.close) {
  live steps = plan.steps(entry.sample.picture)

  <dialog.Dialog class="wide-sheet" aria-labelledby="plan-title" on.close={on.close()}>
    <header>
      <h2 id="plan-title" tabindex="-1" autofocus>"Tying plan: {entry.title()}"</h2>
      <button on.click={on.close()}>"Back to the book"</button>
    </header>
    <p class="summary">{plan.summary(@steps, entry.sample.width)}</p>
    <div class="baths">
      for at, step in @steps key at { <Bath number={at + 1} step={step}/> }
    </div>
  </dialog.Dialog>
}

view Bath(number: Int, step: Step) {
  <section class="bath">
    <h3>"{number}. {step.title()}"</h3>
    <p>{step.instruction()}</p>
    <canvas
      width={chart.width}
      height={chart.height}
      role="img"
      aria-label="A chart of the colors and the ties for bath {number}"
      on.mount={if element.get_context("2d") is some(pen) { chart.paint(pen, step.chart) }}
    ></canvas>
  </section>
}
