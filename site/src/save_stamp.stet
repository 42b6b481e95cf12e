// Tells whether any tab has saved a skein since this page opened. Each save leaves a new stamp in
// `:local`, where nothing is ever put back after a crash.
import page

const stamp_key = "skein-stamp"
var stamp_at_opening = Storage.get(:local, stamp_key)

// Full storage can refuse the stamp, so this tab remembers its own saves too.
var is_renewed_here = false

pub fn renew() {
  @is_renewed_here = true
  _ = Storage.set(:local, stamp_key, page.uuid())
}

pub fn is_renewed() -> Bool {
  @is_renewed_here or Storage.get(:local, stamp_key) != @stamp_at_opening
}
