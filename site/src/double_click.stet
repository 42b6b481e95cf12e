// When a click closes a sheet, the rest of a double click mustn't reach what lay behind it. Stet
// sees to that for a button, but not for the skein, which hears the pointer go down. So this hears
// each press before any element does.
import browser

// A slow double click is over by then, and even a busy page is ready for a click a second later.
const longest_gap = 600ms

// A click that was made while this many sheets were open.
data Click { x: F64, y: F64, sheets: Int }

var recent: Click? = none
var sheets_at_press = 0
var is_dropping = false

pub fn listen() {
  window.on_pointerdown(event => press(event), capture: true)
  window.on_pointerup(event => release(event), capture: true)
  window.on_mousedown(event => drop_if_second(event), capture: true)
  window.on_click(event => end_click(event), capture: true)
}

// A slider follows a finger's touch, and not its pointer. Listening for touches can hold up
// scrolling, so it's done only while one may have to be dropped.
task drop_touches {
  run while @recent is not none

  window.on_touchstart(
    event => if @is_dropping { event.prevent_default() },
    capture: true,
    passive: false,
  )

  await sleep(longest_gap)
}

fn press(event: browser.PointerEvent) {
  @sheets_at_press = document.query_selector_all("dialog[open]").size
  @is_dropping = @recent is some(first) and @sheets_at_press < first.sheets and is_at(event, first)
  if @is_dropping { event.stop_propagation() } else { @recent = none }
}

fn is_at(event: browser.PointerEvent, first: Click) -> Bool {
  // A finger is less steady than a mouse.
  reach = if event.pointer_type == "mouse" { 8.0 } else { 30.0 }
  (event.client_x - first.x).hypot(event.client_y - first.y) <= reach
}

fn release(event: browser.PointerEvent) {
  if @is_dropping {
    event.stop_propagation()
  } else if @sheets_at_press > 0 {
    remember(Click { x: event.client_x, y: event.client_y, sheets: @sheets_at_press })
  }
}

action remember(click: Click) {
  restart if running

  @recent = click
  await sleep(longest_gap)
  @recent = none
}

// A click that a key makes has a count of 0, and is never part of a double click.
fn drop_if_second(event: MouseEvent) {
  if @is_dropping and event.detail > 0 {
    event.stop_propagation()
    event.prevent_default()
  }
}

fn end_click(event: MouseEvent) {
  drop_if_second(event)
  @is_dropping = false
}
