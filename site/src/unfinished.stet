// Keeps the frame's skein in the browser, as the student last left it.
import page
import storage
import ./craft/skein { Skein }

// Unlike `:local`, this area outlasts a crash of the browser.
live kept =
  storage.slot("skein", Skein(), area: :unsent, shows_notice: false, on.outside_change: recover())

// Earlier versions of the page saved it here. That counts until a skein is saved in the new place.
live earlier = storage.slot("skein", Skein())

// What a crash took is put back a moment after the page opens, and looks just like another tab's
// save. To tell them apart, each save also leaves a new stamp, where nothing is ever put back.
const stamp_key = "skein-stamp"
var stamp_at_opening = Storage.get(:local, stamp_key)
var is_changed_here = false

// The skein that was saved before this page opened, or else a white one.
pub var left_last_time = read()

// Whether the browser refused the student's latest change in this tab.
pub var is_unsaved = false

fn read() -> Skein {
  if @kept.found is none and not @kept.is_unreadable { @earlier.value } else { @kept.value }
}

fn recover() {
  is_from_crash = Storage.get(:local, stamp_key) == @stamp_at_opening
  if is_from_crash and not @is_changed_here { @left_last_time = read() }
}

pub fn save(work: Skein) {
  @is_changed_here = true
  _ = Storage.set(:local, stamp_key, page.uuid())
  @kept.set(work)
  @is_unsaved = @kept.has_failed
}
