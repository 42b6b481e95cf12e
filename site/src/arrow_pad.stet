// Lets the arrow keys stand in for a pointer, over something that the scene draws.

// `down` is towards the bottom of the screen.
pub data Arrow { right: Int, down: Int }

table arrow_for(key: Str) -> Arrow? {
  "ArrowLeft"  => Arrow { right: -1, down: 0 }
  "ArrowRight" => Arrow { right: 1, down: 0 }
  "ArrowUp"    => Arrow { right: 0, down: -1 }
  "ArrowDown"  => Arrow { right: 0, down: 1 }
  else         => none
}

// It covers its parent, and the pointer goes straight through it, so only Tab gives it the focus.
// Its label then shows.
pub view ArrowPad(label: Str, on.arrow: Arrow, ...div) {
  <div
    class="arrow-pad"
    role="application"
    tabindex="0"
    aria-label={label}
    on.keydown={
      if event.alt or event.ctrl or event.meta { return }
      arrow = arrow_for(event.key) else return
      event.prevent_default()
      on.arrow(arrow)
    }
    ...
  ></div>
}
